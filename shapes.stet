// Compact layouts for the objects of a scripting language, through shapes that they share.

pub module

import ./src/values

pub type Value = values.Value
pub type Kind = values.Kind
pub type Name = values.Name
pub type Object = values.Object
