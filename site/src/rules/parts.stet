// The elements of the made-up expense form, in reading order, as a sighted person would see them.
import ./speech { Role }

// A widget is a row of toggle buttons, of which one is pressed. Any of them can be made a trap.
pub table Widget | title: Str        | first: Part {
  payment        | "Payment switch"  | :pay_with_salary
  currency       | "Currency switch" | :pounds
  updates        | "Updates switch"  | :updates_by_email
}

pub table Part      | role: Role     | label: Str                                    | widget: Widget? {
  title             | :heading(1)    | "New expense claim"                           | none
  introduction      | :text          | "Claim for one expense at a time"             | none
  policy_link       | :link          | "Read the expenses policy"                    | none
  details_heading   | :heading(2)    | "Your details"                                | none
  full_name         | :text_field    | "Full name"                                   | none
  staff_number      | :text_field    | "Staff number"                                | none
  staff_hint        | :text          | "The five digits on your badge, without the letters" | none
  pay_with_salary   | :toggle_button | "Pay with my salary"                          | :payment
  pay_by_transfer   | :toggle_button | "Pay by bank transfer"                        | :payment
  expense_heading   | :heading(2)    | "The expense"                                 | none
  date              | :text_field    | "Date of expense"                             | none
  date_hint         | :text          | "Day, month and year, like 31/01/2027"        | none
  category          | :combo_box     | "Category"                                    | none
  amount            | :text_field    | "Amount"                                      | none
  amount_hint       | :text          | "The total with no currency sign, like 12.50" | none
  pounds            | :toggle_button | "Pounds"                                      | :currency
  euros             | :toggle_button | "Euros"                                       | :currency
  dollars           | :toggle_button | "Dollars"                                     | :currency
  receipt_heading   | :heading(2)    | "Proof of purchase"                           | none
  receipt           | :file_button   | "Attach receipt"                              | none
  lost_receipt_link | :link          | "Get help with a lost receipt"                | none
  send_heading      | :heading(2)    | "Check and send"                              | none
  updates_by_email  | :toggle_button | "Updates by email"                            | :updates
  updates_by_text   | :toggle_button | "Updates by text"                             | :updates
  no_updates        | :toggle_button | "No updates"                                  | :updates
  declaration       | :checkbox      | "This expense was for work"                   | none
  send              | :button        | "Send claim"                                  | none
  confirmation      | :alert         | "Your claim has been sent"                    | none
}

// These are the parts that hold an answer. The form requires them all.
pub fn Part.is_question(self) -> Bool {
  @role is :text_field | :combo_box | :checkbox | :file_button
}

pub fn Part.is_control(self) -> Bool { @is_question() or @role is :toggle_button | :button }

claim every widget: Widget { widget.first.widget == widget }
