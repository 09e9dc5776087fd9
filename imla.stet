// Marks Arabic dictation, and tells mistakes of shape, dots and vowels apart.
//
//   alphabet = imla.Alphabet.parse(imla.standard_table)
//   dictation = imla.Dictation(alphabet, "مَدْرَسَة", imla.Level { vowels: :only([]) })
//   marking = dictation.mark("مدرسه")

pub module

import ./src/alphabet
import ./src/codes
import ./src/gradebook
import ./src/levels
import ./src/marking
import ./src/packing

// A table for Modern Standard Arabic, to use as it is or to start your own from.
pub const standard_table: Str = embed "tables/standard.txt"

// The teacher's table.
pub type Alphabet = alphabet.Alphabet
pub type BadTable = alphabet.BadTable
pub type TableProblem = alphabet.TableProblem

// What a level checks, and what it charges.
pub type Level = levels.Level
pub type Cost = levels.Cost
pub type Vowels = levels.Vowels
pub type NoSuchMark = levels.NoSuchMark

// Marking an answer.
pub type Dictation = marking.Dictation
pub type EmptyModel = marking.EmptyModel
pub type Marking = marking.Marking
pub type Mistake = marking.Mistake
pub type Kind = codes.Kind
pub type Letter = marking.Letter
pub type Unknown = packing.Unknown

// Each student's totals and confusions.
pub type Gradebook = gradebook.Gradebook
pub type Report = gradebook.Report
pub type Tally = gradebook.Tally
pub type Confusion = gradebook.Confusion
