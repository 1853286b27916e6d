// Package phrasebook checks translators' templates, and fills them with the right plural forms,
// gendered wording and digit grouping. The Stet library that it wraps has nearly all of the rules. This
// package adds the default minus sign, refuses an unknown Kind or a cap on anything but a number,
// refuses a zero Value, and checks that the text that it passes on is UTF-8.
package phrasebook

import (
	"fmt"
	"strings"
)

// Source is everything that a Catalog is loaded from.
type Source struct {
	// Fallback is the tag of the language that each Message's own template is in.
	Fallback     string
	Languages    []Language
	Messages     []Message
	Translations []Translation
}

// Language is a language's grammar, and its way of writing numbers and lists of names.
type Language struct {
	Tag string
	// A number gets the form of the first rule whose condition holds, or else "other".
	PluralRules []PluralRule
	// Genders are those that have wording of their own, apart from "neutral".
	Genders []string

	DecimalSeparator string
	GroupSeparator   string
	// GroupSizes go left from the decimal separator, and the last one repeats. So {3} gives
	// 1,234,567 and {3, 2} gives 12,34,567. With none, digits aren't grouped.
	GroupSizes []uint8
	// A number with fewer whole digits than this isn't grouped. With 5, it's 1234 but 12,345.
	MinDigitsToGroup uint8
	// MinusSign is "-" if it's left empty. It can't be the same as either separator.
	MinusSign string

	// These go between a group's names: the two of a pair, those in the middle of a longer list, and
	// its last two. Give all three or none. With none, a template can't show a group's names.
	PairJoiner, MiddleJoiner, LastJoiner string
}

// PluralRule names a form, and says when it's used, in the syntax of Unicode's CLDR.
type PluralRule struct{ Form, Condition string }

// Message is something that the service sends.
type Message struct {
	Name       string
	Parameters []Parameter
	// Template is in the fallback language.
	Template string
}

// Parameter is a value that a message takes.
type Parameter struct {
	Name string
	Kind Kind
	// A number is rounded to MaxDecimals, and zeros at its end are dropped, down to MinDecimals.
	MinDecimals, MaxDecimals uint8
	// MaxNames is the most names of a group that are shown. It has to be at least 1.
	MaxNames int
	// A number that's above its Cap after rounding is shown as the cap and a "+", as in "99+". A cap
	// has to be at least 2, or 0 for none. Only a number can have one.
	Cap int64
}

// Kind says what sort of value a Parameter is.
type Kind string

const (
	TextKind   Kind = "text"
	PersonKind Kind = "person"
	NumberKind Kind = "number"
	GroupKind  Kind = "group"
)

// Translation is a translator's template for one message.
type Translation struct{ Message, Language, Template string }

// Problem is a mistake that was found on loading.
type Problem struct {
	// Message or Language is empty if the problem isn't about one.
	Message, Language string
	// Line and Column count from 1, in characters. They're 0 if it isn't at a place in a template.
	Line, Column int
	Explanation  string
	// A warning doesn't keep its template from being used.
	IsWarning bool
}

func (p Problem) String() string {
	var place []string
	if p.IsWarning {
		place = append(place, "warning")
	}
	if p.Message != "" {
		place = append(place, fmt.Sprintf("message %q", p.Message))
	}
	if p.Language != "" {
		place = append(place, fmt.Sprintf("language %q", p.Language))
	}
	if p.Line > 0 {
		place = append(place, fmt.Sprintf("line %d, column %d", p.Line, p.Column))
	}
	if len(place) == 0 {
		return p.Explanation
	}
	return strings.Join(place, ", ") + ": " + p.Explanation
}

// SourceError says that a language, a message or a fallback template is wrong.
type SourceError struct{ Problems []Problem }

func (e *SourceError) Error() string {
	lines := make([]string, len(e.Problems))
	for i, problem := range e.Problems {
		lines[i] = problem.String()
	}
	return "phrasebook: " + strings.Join(lines, "\n")
}
