// Writes a network of media filters as the text that FFmpeg's `-filter_complex` takes.

pub module

import ./core/filter
import ./core/options

pub type Kind = filter.Kind
pub type Filter = filter.Filter
pub type Value = options.Value

pub type BadFilterName = filter.BadFilterName
pub type OptionError = options.OptionError
