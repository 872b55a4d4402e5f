import ./samples { known }

expect suggestions("C. picta", known) == ["Chrysalba picta"]
expect suggestions("pic", known) == ["Aurelissa picta", "Chrysalba picta"]
expect suggestions("Aurelisa pictus", known) == ["Aurelissa picta"]
expect suggestions("Guttella montana", known) == ["Aurelissa montana"]
expect suggestions("Aurelissa picta var. montana", known).size == 3
expect suggestions(each("", "?!", "Homo sapiens"), known).is_empty()

expect corrected("A. picta (VOSS, 1911)", Offer { binomial: "Aurelissa picta" })
  == "Aurelissa picta Voss"

expect corrected("N. marchetti", Offer { binomial: "Noctivella marchettii" })
  == "Noctivella marchettii"
