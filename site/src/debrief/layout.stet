// Where each part of the form is drawn. Only the debrief uses this.
import ../rules/parts { Part }

pub const sheet_width = 720
pub const sheet_height = 976

pub data Area { x: Int, y: Int, width: Int, height: Int }

pub fn Area.right(self) -> Int { @x + @width }
pub fn Area.middle(self) -> Int { @y + @height / 2 }

pub fn area_of(part: Part) -> Area {
  (x, y, width, height) = measurements(part)
  Area { x, y, width, height }
}

// A field's area is its box. Its label and its error go just above that.
table measurements(part: Part) -> (Int, Int, Int, Int) {
  :title             => (40, 76, 268, 36)
  :introduction      => (40, 118, 218, 22)
  :policy_link       => (390, 116, 190, 26)
  :details_heading   => (40, 170, 122, 26)
  :full_name         => (40, 228, 290, 38)
  :staff_number      => (390, 228, 290, 38)
  :staff_hint        => (390, 274, 274, 20)
  :pay_with_salary   => (40, 304, 160, 34)
  :pay_by_transfer   => (216, 304, 166, 34)
  :expense_heading   => (40, 372, 130, 26)
  :date              => (40, 430, 290, 38)
  :date_hint         => (40, 476, 218, 20)
  :category          => (390, 430, 290, 38)
  :amount            => (40, 532, 290, 38)
  :amount_hint       => (40, 578, 240, 20)
  :pounds            => (390, 534, 86, 34)
  :euros             => (492, 534, 86, 34)
  :dollars           => (594, 534, 86, 34)
  :receipt_heading   => (40, 624, 178, 26)
  :receipt           => (40, 682, 290, 38)
  :lost_receipt_link => (390, 688, 200, 26)
  :send_heading      => (40, 754, 160, 26)
  :updates_by_email  => (40, 796, 150, 34)
  :updates_by_text   => (206, 796, 140, 34)
  :no_updates        => (362, 796, 116, 34)
  :declaration       => (40, 852, 232, 22)
  :send              => (40, 902, 150, 42)
  :confirmation      => (390, 902, 290, 42)
}
