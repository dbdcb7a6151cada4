// A quick way to see that two lists of letters have none in common.

// Each letter sets one bit, which other letters may share.
pub type Signature = u64

fn bit_of(letter: Char) -> Signature { u64(1) << (Int(letter) % 64) }

pub spec fn covers(signature: Signature, letters: [Char]) -> Bool {
  every letter in letters { (signature & bit_of(letter)) != 0 }
}

pub fn signature_of(letters: [Char]) -> Signature {
  claim covers(result, letters)

  var signature: Signature = 0
  for letter in letters { signature |= bit_of(letter) }

  signature
}

pub fn may_share(a: Signature, b: Signature) -> Bool {
  claim result or every letter: Char { (a & bit_of(letter)) == 0 or (b & bit_of(letter)) == 0 }

  (a & b) != 0
}
