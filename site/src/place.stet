// The page's state, which is all in its address.
import router
import ./address { Address, Screen }
import ./fauna/fauna { concept_of, fauna }
import ./fauna/literature { present_year }
import ./rules/features { Feature }

pub live here = Address.parse(query_of(router.url))
pub live year = @here.year
pub live filters = @here.filters

fn query_of(url: Str) -> Text { url.cut('#').0.cut('?').1 else "" }

// A whole drag of the slider is one step for the Back button.
pub fn show_year(new_year: Int) { router.step(@here.in_year(new_year).href(), name: "year") }

pub fn set_filters(chosen: [Feature]) { router.step(Address { ..@here, filters: chosen }.href()) }

// A link keeps the year and the filters.
pub fn link_to(screen: Screen) -> Href { Address { screen, year: @year, filters: @filters }.href() }

// If the concept isn't accepted in the chosen year, the link goes to a year when it is.
pub fn link_to_species(id: Int) -> Href {
  concept = concept_of(id)
  address = Address { screen: :species(fauna.name_bearers[id]), year: @year, filters: @filters }
  if concept.is_accepted_in(@year) { return address.href() }
  address.in_year(if concept.until is none { present_year } else { concept.from }).href()
}
