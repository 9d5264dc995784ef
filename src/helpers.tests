// Helpers that the tests of several modules share.
import ./reading { Reading }

pub fn number(text: Str) -> Reading { reading.parse(text) else panic("the test gives a number") }
