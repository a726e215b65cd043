// The twins that the command line asks for.
import ./term { Section, SectionId, max_places_with_twins }

pub type NoTwin = unknown_section(Text) | no_places(Text) | too_many_places(Text)

pub fn NoTwin.message(self) -> Text {
  match self {
    :unknown_section(name) => "there is no section \"{name}\""
    :no_places(name) =>
      "a twin of \"{name}\" would have no places. Give it some in the column \"extra\"."
    :too_many_places(name) =>
      "with its twins, \"{name}\" would have more than {max_places_with_twins.with_commas()} places"
  }
}

// The sections of these names, if each can have a twin for every time that it's named.
pub fn find(sections: [Section], names: [Text]) -> List<SectionId> {
  claim if succeeds {
    result.size == names.size and every at, id in result {
      sections.get(id) is some(section) and section.name == names[at] and section.extra > 0
    }
  }

  claim if succeeds {
    every id, section in sections {
      section.capacity_with(result.count(each => each == id)) <= 65_534
    }
  }

  // The twins are opened on copies, and only the sections that are named get copied.
  var found = List<SectionId>(), copies = Map<Size, Section>()
  for name in names {
    invariant every at, section in sections {
      (copies.get(at) else section).is_grown_from(section, found.count(each => each == at))
    }

    id = sections.find_where(each => each.name == name) else fail NoTwin.unknown_section(name)
    edit grown = copies.get_or_insert_by(id, () => sections[id])
    if grown.extra == 0 { fail NoTwin.no_places(name) }
    if not grown.can_have_twin() { fail NoTwin.too_many_places(name) }
    grown.add_twin()
    found.push(u32(id))
  }

  found
}
