// What the safety officer sets for everyone.
import ./cavers { Pace }
import ./trips { Stay }

pub data Limits { usual_pace: Pace, longest_stay: Stay }
