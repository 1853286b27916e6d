package phrasebook

import (
	"errors"
	"slices"
	"strconv"
	"unicode/utf8"
)

// Values are what a message is filled with, by the names of its parameters.
type Values map[string]Value

// Value is made by Text, Person, Int, Float, Decimal, Group or GroupOfSize.
type Value struct {
	kind         Kind
	text, gender string
	group        *group // This is a pointer so that Values can be compared with ==.
}

type group struct {
	people  []Member
	size    int64
	hasSize bool
}

// Text is shown exactly as it is.
func Text(text string) Value { return Value{kind: TextKind, text: text} }

// Person is a name, which is shown exactly as it is, and a gender. A gender that's empty, or that
// the language doesn't list, gets the neutral wording.
func Person(name, gender string) Value { return Value{kind: PersonKind, text: name, gender: gender} }

// Int is a whole number.
func Int(n int64) Value { return Decimal(strconv.FormatInt(n, 10)) }

// Float is the shortest decimal that identifies x, so 1.005 rounds up to 1.01 as it does on paper.
func Float(x float64) Value { return Decimal(strconv.FormatFloat(x, 'f', -1, 64)) }

// Decimal is a number of any size in plain digits, such as "-1234.50".
func Decimal(digits string) Value { return Value{kind: NumberKind, text: digits} }

// Member is someone in a group. Their name and gender are as for Person.
type Member struct{ Name, Gender string }

// Group is all of a group's people, of whom there has to be at least one. The first are named, up to
// the parameter's MaxNames.
func Group(people ...Member) Value {
	return Value{kind: GroupKind, group: &group{people: slices.Clone(people)}}
}

// GroupOfSize is a Group that may have more people than are given. If it does, its gender is neutral.
func GroupOfSize(size int64, people ...Member) Value {
	return Value{kind: GroupKind, group: &group{slices.Clone(people), size, true}}
}

// Format's errors wrap these. They name the message and the value, but never quote its contents.
var (
	ErrUnknownMessage = errors.New("there's no such message")
	ErrMissingValue   = errors.New("is missing")
	ErrWrongKind      = errors.New("is of the wrong kind")
	ErrNotANumber     = errors.New("isn't a finite number in plain digits")
	ErrNotUTF8        = errors.New("isn't UTF-8")
	ErrNoPeople       = errors.New("has no people")
	ErrSizeTooSmall   = errors.New("has more people than its size")
)

// flaw says why the value can't be passed to the library, if it can't.
func (v Value) flaw() error {
	if v.kind == "" {
		return ErrWrongKind
	}
	if !utf8.ValidString(v.text) {
		return ErrNotUTF8
	}
	if v.kind == GroupKind {
		for _, person := range v.group.people {
			if !utf8.ValidString(person.Name) {
				return ErrNotUTF8
			}
		}
	}
	return nil
}
