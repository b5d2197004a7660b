// How much a dispatcher's edit to an office or a departure has changed. A name concerns no parcel.
pub type Alteration = name_at_most | more_than_name
