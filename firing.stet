// A steam locomotive's fire, boiler and cylinders, for a trainer that's written in C.

pub module

import ./model/fire
