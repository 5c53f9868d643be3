// The elements list: which parts it has, and where choosing one leads.
import json { Json }
import ./barriers { Barrier }
import ./exposure { expose }
import ./form { Form }
import ./navigation { Stride, stops_at, trap_around }
import ./parts { Part }
import ./speech { Announcement, announce }

pub table Section | title: Str | stride: Stride {
  headings        | "Headings" | :heading
  links           | "Links"    | :link
  fields          | "Fields"   | :field
}

Section is Json

// A row is named by its position, since that's all that the tester can point at.
pub data Row { section: Section, at: Int = 0 }
Row is Json

pub data Listing {
  headings: List<Announcement>,
  links: List<Announcement>,
  fields: List<Announcement>,
}

pub fn Listing.lines(self, section: Section) -> read List<Announcement> {
  match section {
    :headings => @headings
    :links => @links
    :fields => @fields
  }
}

pub fn listing_of(form: Form, planted: [Barrier]) -> Listing {
  Listing {
    headings: lines_in(:headings, form, planted),
    links: lines_in(:links, form, planted),
    fields: lines_in(:fields, form, planted),
  }
}

fn lines_in(section: Section, form: Form, planted: [Barrier]) -> List<Announcement> {
  parts_in(section, form, planted).map(part => announce(expose(form, planted, part)))
}

pub fn parts_in(section: Section, form: Form, planted: [Barrier]) -> List<Part> {
  Part.all.filter(part => form.shows(part) and stops_at(section.stride, planted, part))
}

// The cursor stays where it is if a trap keeps it from the row, or there's no such row.
pub fn jump_destination(form: Form, planted: [Barrier], from: Part, row: Row) -> Part {
  parts = parts_in(row.section, form, planted)
  part = parts.get(row.at) else return from
  if trap_around(planted, from) is some(widget) and part.widget != widget { from } else { part }
}
