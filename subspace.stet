// Finds groups of records that are tight in only some of their many columns.

pub module

import ./description

pub type Range = description.Range
pub type Description = description.Description
