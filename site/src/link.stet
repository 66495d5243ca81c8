// A link names a night and a garden, so that two people can fly in the same wind.
import browser
import router

import ./rules/garden { Garden }
import ./rules/night { Night }

// The garden that the page's address names, if it names one.
pub fn linked_garden() -> Garden? {
  night = try Night.from_name(try router.query("night"))
  Garden(night, try router.query("garden")?.to_int())
}

fn query_for(garden: Garden) -> Href { "?night={garden.night.name}&garden={garden.seed}" }

pub fn link_to(garden: Garden) -> Text {
  "{window.location.origin}{window.location.pathname}{query_for(garden)}"
}

pub fn put_in_address(garden: Garden) { router.replace(query_for(garden)) }

// A damaged link is left as it is, for its owner to mend.
pub fn clear_address() {
  if linked_garden() is not none { router.replace("/") }
}
