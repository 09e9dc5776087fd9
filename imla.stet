// Marks Arabic dictation, and tells mistakes of shape, dots and vowels apart.
//
//   alphabet = imla.Alphabet.parse(imla.standard_table)
//   dictation = imla.Dictation(alphabet, "مَدْرَسَة", imla.Level { vowels: :only([]) })
//   marking = dictation.mark("مدرسه")

pub module

import ./src/alphabet as tables
import ./src/codes
import ./src/gradebook
import ./src/levels
import ./src/marking
import ./src/packing
import ./src/rubric
import ./src/word_marking

// A table for Modern Standard Arabic, to use as it is or to start your own from.
pub const standard_table: Str = embed "tables/standard.txt"

// The teacher's table.
pub type Alphabet = tables.Alphabet
pub type BadTable = tables.BadTable
pub type TableProblem = tables.TableProblem

// What a level checks, and what it charges.
pub type Level = levels.Level
pub type Cost = levels.Cost
pub type Vowels = levels.Vowels
pub type NoSuchMark = levels.NoSuchMark

// Marking an answer.
pub type Dictation = marking.Dictation
pub type EmptyModel = marking.EmptyModel
pub type Marking = marking.Marking
pub type Mistake = marking.Mistake
pub type Kind = codes.Kind
pub type Letter = rubric.Letter
pub type Unknown = packing.Unknown

// Marking an answer by the word.
pub type WordDictation = word_marking.WordDictation
pub type NoWords = word_marking.NoWords
pub type WordMarking = word_marking.WordMarking
pub type WordMistake = word_marking.WordMistake
pub type WordKind = word_marking.WordKind

// Each student's totals, confusions and words to practise.
pub type Gradebook = gradebook.Gradebook
pub type Report = gradebook.Report
pub type Tally = gradebook.Tally
pub type Confusion = gradebook.Confusion
pub type WordTally = gradebook.WordTally

// The packed form, for a caller that compares letters itself.
pub type Code = codes.Code
pub type Packed = packing.Packed
pub type Overflow = packing.Overflow

pub const shape_bits: u16 = codes.shape_bits
pub const dots_bits: u16 = codes.dots_bits
pub const vowel_bits: u16 = codes.vowel_bits

// Packs each letter of a text, with its marks, into one Code. Characters that are missing from the
// table are in the result's `overflows`, so compare those as well as the codes.
pub fn pack(alphabet: Alphabet, text: Str) -> Packed { packing.pack(alphabet, text) }

// Returns the kind of mistake between two codes that a mask shows, or none if it shows none.
pub fn classify(expected: Code, written: Code, mask: u16) -> Kind? {
  codes.classify(codes.difference(expected, written, mask))
}
