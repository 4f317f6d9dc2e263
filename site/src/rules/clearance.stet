// How one series keeps clear of others, such as "Board meeting keeps clear of Payday".
import json { Json }

pub type TakenResponse = earlier | later | nearest | cancel
pub TakenResponse is Json

// `others` has the ids of the series to keep clear of.
pub data ClearRule { others: List<Int> = [], on_taken: TakenResponse = :earlier }
pub ClearRule is Json
