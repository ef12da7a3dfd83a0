// How likely the board thinks each cause is. That guides the work, and is never evidence.
import ./evidence { Ruling }

pub type Likelihood = F64 where 1e-9 <= it <= 1.0, "must be from 0.000000001 to 1"

pub data Estimate { likelihood: Likelihood, ruling: Ruling }
