// Writes a network of media filters as the text that FFmpeg's `-filter_complex` takes.

pub module

must only panic explicitly

import ./core/built
import ./core/command_options
import ./core/filter
import ./core/graph
import ./core/network
import ./core/options
import ./core/output_files

pub type Kind = filter.Kind
pub type Filter = filter.Filter
pub type Value = options.Value
pub type CommandOption = command_options.CommandOption

pub type Graph = graph.Graph
pub type Input = network.Input
pub type Stream = network.Stream
pub type FileStream = output_files.FileStream

pub type Built = built.Built
pub type InputMapping = built.InputMapping
pub type Track = built.Track
pub type OutputMapping = built.OutputMapping
pub type FileMapping = built.FileMapping
pub type FileOutput = built.FileOutput

pub type BadFilterName = filter.BadFilterName
pub type OptionError = options.OptionError
pub type CommandOptionError = command_options.CommandOptionError
pub type ConnectError = network.ConnectError
pub type OutputFileError = output_files.OutputFileError
pub type BadTextPath = built.BadTextPath
