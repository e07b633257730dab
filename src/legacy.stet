// The club's old C packer and unpacker, which are in legacy/. legacy.c answers the port.
//
// The types here are as wide as the C's own, so that a wrong answer can be reported as it is.
import glue

pub data Header { sectors: u16, periods: List<u16> }
pub data Record { time: u32, cells: List<u32> }

// The old unpacker, partway through its own copy of a file.
pub foreign type Unpacker

pub port Legacy {
  pack(header: Header, records: [Record]) readonly -> List<u8> fails glue.LibraryError

  Unpacker.open(file: [u8]) -> Unpacker fails glue.LibraryError
  Unpacker.header(self) readonly -> Header

  // Returns none after the last record.
  Unpacker.next_record(edit self) -> Record? fails glue.LibraryError
}
