// Tells answers apart by the stretch of their JSON that differs from the correct output's, which is
// usually short however long they are.

import json { Json }
import ./conversions { text_of }

pub data Fingerprint { start: Size, middle: List<u8>, shared_end: Size }

// `correct` is the correct output's JSON.
pub fn of<T: Json>(answer: T, correct: Str) -> Fingerprint {
  // Nothing is lost, so two answers can't be taken for one.
  claim text_of(answer) is some(text) and text.bytes == result.whole_json(correct)

  text = text_of(answer) else panic("a wrong answer has been written before")
  shorter = min(text.size, correct.size)
  var start = 0, shared_end = 0
  while start < shorter and text[start] == correct[start] { start += 1 }
  while start + shared_end < shorter
      and text[text.size - 1 - shared_end] == correct[correct.size - 1 - shared_end] {
    shared_end += 1
  }

  Fingerprint { start, middle: copy text.bytes[start..text.size - shared_end], shared_end }
}

// Returns the JSON that this was taken from.
pub spec fn Fingerprint.whole_json(self, correct: Str) -> [u8] {
  if @start + @shared_end > correct.size { return [] }
  correct.bytes[..@start] + @middle + correct.bytes[correct.size - @shared_end..]
}
