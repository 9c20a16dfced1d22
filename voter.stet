// Picks one value from redundant readings, under a table that changes the voting method as sources
// go stale, disagree or are taken out of service.

pub module

import ./rules/methods

must only panic explicitly

pub type Method = methods.Method
