// The elements list: which parts it has, and where choosing one leads.
import json { Json }
import ./barriers { Barrier }
import ./exposure { expose }
import ./form { Form }
import ./navigation { Stride, stops_at, trap_around }
import ./parts { Part }
import ./speech { Announcement, announce }

pub table Section | title: Str | stride: Stride {
  headings        | "Headings" | :heading
  links           | "Links"    | :link
  fields          | "Fields"   | :field
}

Section is Json

// A row is named by its position, since that's all that the tester can point at.
pub data Row { section: Section, at: Int = 0 }
Row is Json

pub data Listing {
  headings: List<Announcement>,
  links: List<Announcement>,
  fields: List<Announcement>,
}

pub fn Listing.lines(self, section: Section) -> read List<Announcement> {
  match section {
    :headings => @headings
    :links => @links
    :fields => @fields
  }
}

pub fn listing_of(form: Form, planted: [Barrier]) -> Listing {
  // A row is just the line that the reader would give at its part.
  claim every section: Section {
    result.lines(section)
      == parts_in(section, form, planted).map(part => announce(expose(form, planted, part)))
  }

  Listing {
    headings: lines_in(:headings, form, planted),
    links: lines_in(:links, form, planted),
    fields: lines_in(:fields, form, planted),
  }
}

fn lines_in(section: Section, form: Form, planted: [Barrier]) -> List<Announcement> {
  parts_in(section, form, planted).map(part => announce(expose(form, planted, part)))
}

pub fn parts_in(section: Section, form: Form, planted: [Barrier]) -> List<Part> {
  claim every part: Part {
    result.has(part) == (form.shows(part) and stops_at(section.stride, planted, part))
  }

  claim every i in 1..result.size { Int(result[i - 1]) < Int(result[i]) }

  Part.all.filter(part => form.shows(part) and stops_at(section.stride, planted, part))
}

// The cursor stays where it is if a trap keeps it from the row, or there's no such row.
pub fn jump_destination(form: Form, planted: [Barrier], from: Part, row: Row) -> Part {
  claim result == from or form.shows(result)

  // The list is no way out of a trap.
  claim if trap_around(planted, from) is some(widget) { result.widget == widget }

  // It reaches every other row, and goes nowhere that wasn't asked for.
  claim if parts_in(row.section, form, planted).get(row.at) is some(asked)
      and (trap_around(planted, from) is none or asked.widget == from.widget) {
    result == asked
  } else {
    result == from
  }

  parts = parts_in(row.section, form, planted)
  part = parts.get(row.at) else return from
  if trap_around(planted, from) is some(widget) and part.widget != widget { from } else { part }
}

// The list is the same wherever the traps are.
pub proof fn no_trap_shows_in_the_list(form: Form, a: [Barrier], b: [Barrier], section: Section) {
  require every barrier: Barrier {
    barrier.defect == :focus_trap or a.has(barrier) == b.has(barrier)
  }

  spec with_a = listing_of(form, a).lines(section)
  spec with_b = listing_of(form, b).lines(section)
  claim with_a.size == with_b.size and every i in 0..with_a.size { with_a[i] == with_b[i] }

  prove every part: Part {
    stops_at(section.stride, a, part) == stops_at(section.stride, b, part)
      and expose(form, a, part) == expose(form, b, part)
  }

  filter_same(
    Part.all,
    part => form.shows(part) and stops_at(section.stride, a, part),
    part => form.shows(part) and stops_at(section.stride, b, part),
  )
  parts = parts_in(section, form, a)
  prove identical(parts, parts_in(section, form, b))
  prove every part in parts {
    announce(expose(form, a, part)) == announce(expose(form, b, part))
  }
}
