// Helpers for building a source in the other tests.

import /phrasebook { Translation }

pub fn translation_of(message: [u8], language: [u8], template: [u8]) -> Translation {
  Translation { message: copy message, language: copy language, template: copy template }
}
