// Networks for the other tests to use.
import ./network { Network }
import ./network_file

pub const riverton_file: [u8] = embed "../examples/riverton.txt"

pub fn riverton_text() -> Str { riverton_file.utf8() else panic("the example is text") }

pub fn riverton() -> Network { network_file.read(riverton_text()) }
