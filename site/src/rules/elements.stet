// The elements list: which of the form's parts it has, and where choosing one leads.
import json { Json }
import ./barriers { Barrier }
import ./exposure { expose }
import ./form { Form }
import ./navigation { Stride, stops_at, trap_around }
import ./parts { Part }
import ./speech { Announcement, announce }

// The page calls these the list's "parts", but in the code a part is always an element of the form.
pub table Sublist | title: Str | stride: Stride {
  headings        | "Headings" | :heading
  links           | "Links"    | :link
  fields          | "Fields"   | :field
}

Sublist is Json

// A row is named by its position, since that's all that the tester can point at.
pub data Row { sublist: Sublist, at: Int = 0 }
Row is Json { sublist as "section" }  // Saved exercises have the field under that name.

pub data Listing {
  headings: List<Announcement>,
  links: List<Announcement>,
  fields: List<Announcement>,
}

pub fn Listing.lines(self, sublist: Sublist) -> read List<Announcement> {
  match sublist {
    :headings => @headings
    :links => @links
    :fields => @fields
  }
}

pub fn listing_of(form: Form, planted: [Barrier]) -> Listing {
  // A row is just the line that the reader would give at its part.
  claim every sublist: Sublist {
    result.lines(sublist)
      == parts_in(sublist, form, planted).map(part => announce(expose(form, planted, part)))
  }

  Listing {
    headings: lines_in(:headings, form, planted),
    links: lines_in(:links, form, planted),
    fields: lines_in(:fields, form, planted),
  }
}

fn lines_in(sublist: Sublist, form: Form, planted: [Barrier]) -> List<Announcement> {
  parts_in(sublist, form, planted).map(part => announce(expose(form, planted, part)))
}

pub fn parts_in(sublist: Sublist, form: Form, planted: [Barrier]) -> List<Part> {
  claim every part: Part {
    result.has(part) == (form.shows(part) and stops_at(sublist.stride, planted, part))
  }

  claim every i in 1..result.size { Int(result[i - 1]) < Int(result[i]) }

  Part.all.filter(part => form.shows(part) and stops_at(sublist.stride, planted, part))
}

// The cursor stays where it is if a trap keeps it from the row, or there's no such row.
pub fn jump_destination(form: Form, planted: [Barrier], from: Part, row: Row) -> Part {
  claim result == from or form.shows(result)

  // The list is no way out of a trap.
  claim if trap_around(planted, from) is some(widget) { result.widget == widget }

  // It reaches every other row, and goes nowhere that wasn't asked for.
  claim if parts_in(row.sublist, form, planted).get(row.at) is some(asked)
      and (trap_around(planted, from) is none or asked.widget == from.widget) {
    result == asked
  } else {
    result == from
  }

  parts = parts_in(row.sublist, form, planted)
  part = parts.get(row.at) else return from
  if trap_around(planted, from) is some(widget) and part.widget != widget { from } else { part }
}

// The list is the same wherever the traps are.
pub proof fn no_trap_shows_in_the_list(form: Form, a: [Barrier], b: [Barrier], sublist: Sublist) {
  require every barrier: Barrier {
    barrier.defect == :focus_trap or a.has(barrier) == b.has(barrier)
  }

  spec with_a = listing_of(form, a).lines(sublist)
  spec with_b = listing_of(form, b).lines(sublist)
  claim with_a.size == with_b.size and every i in 0..with_a.size { with_a[i] == with_b[i] }

  prove every part: Part {
    stops_at(sublist.stride, a, part) == stops_at(sublist.stride, b, part)
      and expose(form, a, part) == expose(form, b, part)
  }

  filter_same(
    Part.all,
    part => form.shows(part) and stops_at(sublist.stride, a, part),
    part => form.shows(part) and stops_at(sublist.stride, b, part),
  )
  parts = parts_in(sublist, form, a)
  prove identical(parts, parts_in(sublist, form, b))
  prove every part in parts {
    announce(expose(form, a, part)) == announce(expose(form, b, part))
  }
}
