// What the search has found for the order on the desk.
import ../rules/carton { standard_cartons }
import ../rules/survey { Survey }
import ../rules/tariff { Tariff }
import ./desk

pub live survey = Survey(desk.order.items(), standard_cartons)
pub live offers = @survey.offers(Tariff {})
