// The state of the interface.
import ./family { Family }

pub data App { family: Family = Family {} }
