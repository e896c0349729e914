import json { Json }
import sql { Row }

// Whose estimate it is. The adjuster speaks for the insurer.
pub type Side = contractor | insurer
pub Side is Json
pub Side is Row
