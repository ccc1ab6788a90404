// Reads Go source with go/parser and go/types. go_source.go answers the port.
import ./syntax { Function, Position }

pub data SourceFile { name: Text, contents: List<u8> }

// The files don't parse, or have a type error outside their functions.
pub data InvalidSource { position: Position, message: Text }

// The width of int, uint and uintptr on the machine that will run the code.
pub type IntBits = Int where it == 32 or it == 64, "must be 32 or 64"

pub port GoSource {
  // The files have to be of one package. The functions are returned in the order of the source.
  read_package(files: [SourceFile], int_bits: IntBits) readonly -> List<Function>
    fails InvalidSource
}
