package phrasebook

import (
	"errors"
	"strconv"
	"unicode/utf8"
)

// Values are what a message is filled with, by the names of its parameters.
type Values map[string]Value

// Value is made by Text, Person, Int, Float or Decimal.
type Value struct {
	kind         Kind
	text, gender string
}

// Text is shown exactly as it is.
func Text(text string) Value { return Value{kind: TextKind, text: text} }

// Person is a name, which is shown exactly as it is, and a gender. A gender that's empty, or that
// the language doesn't list, gets the neutral wording.
func Person(name, gender string) Value { return Value{PersonKind, name, gender} }

// Int is a whole number.
func Int(n int64) Value { return Decimal(strconv.FormatInt(n, 10)) }

// Float is the shortest decimal that identifies x, so 1.005 rounds up to 1.01 as it does on paper.
func Float(x float64) Value { return Decimal(strconv.FormatFloat(x, 'f', -1, 64)) }

// Decimal is a number of any size in plain digits, such as "-1234.50".
func Decimal(digits string) Value { return Value{kind: NumberKind, text: digits} }

// Format's errors wrap these. They name the message and the value, but never quote its contents.
var (
	ErrUnknownMessage = errors.New("there's no such message")
	ErrMissingValue   = errors.New("is missing")
	ErrWrongKind      = errors.New("is of the wrong kind")
	ErrNotANumber     = errors.New("isn't a finite number in plain digits")
	ErrNotUTF8        = errors.New("isn't UTF-8")
)

// flaw says why the value can't be passed to the library, if it can't.
func (v Value) flaw() error {
	if v.kind == "" {
		return ErrWrongKind
	}
	if !utf8.ValidString(v.text) {
		return ErrNotUTF8
	}
	return nil
}
