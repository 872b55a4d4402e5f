// The page's state, which is all in its address.
import router
import ./address { Address, Screen }
import ./fauna/fauna { fauna }
import ./rules/features { Feature }

pub live here = Address.parse(query_of(router.url))
pub live year = @here.year
pub live filters = @here.filters

fn query_of(url: Str) -> Text { url.cut('#').0.cut('?').1 else "" }

// A whole drag of the slider is one step for the Back button.
pub fn show_year(new_year: Int) { router.step(@here.in_year(new_year).href(), name: "year") }

pub fn set_filters(chosen: [Feature]) { router.step(Address { ..@here, filters: chosen }.href()) }

// A link keeps the year and the filters.
pub fn link_to(screen: Screen) -> Href { Address { screen, year: @year, filters: @filters }.href() }

pub fn link_to_species(id: Int) -> Href { link_to(:species(fauna.name_bearers[id])) }
