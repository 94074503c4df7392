// What's known of each single carton, for the order on the desk.
import ../rules/padding { padding_for }
import ../rules/standings { offers_in, prospects_in }
import ../rules/survey { Survey, best_known }
import ./depot
import ./desk

// With nothing fragile this is 0, so a change of the setting loses nothing that has been found.
live padding = padding_for(desk.order.items(), depot.settings.padding)

live first_survey = Survey(desk.order.items(), depot.cartons, @padding)

// What Search harder has found, perhaps for an earlier order.
var harder_survey: Survey? = none

pub live survey = best_known(@first_survey, @harder_survey)

// After every event, the page's verdicts are about the order and the stock as they now are.
tested claim @survey.items == desk.order.items()
tested claim @survey.cartons() == depot.cartons.filter(carton => carton.is_stocked)

pub live offers = offers_in(@survey, depot.tariff)
pub live prospects = prospects_in(@survey, depot.tariff)

pub fn keep(harder: Survey) { @harder_survey = harder }
