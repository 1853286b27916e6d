package phrasebook

import (
	"fmt"
	"unicode/utf8"
)

// Catalog holds checked templates. It never changes, so any number of goroutines may use it at once,
// and its memory is freed some time after the last of them drops it and its copies. The zero Catalog
// has no messages.
type Catalog struct{ native *nativeCatalog }

// Load checks every template. A translation with a mistake is left out and is described in the
// problems, and its readers get the fallback language. If a language, a message or a fallback
// template is wrong, nothing is loaded and the error is a *SourceError.
func Load(source Source) (*Catalog, []Problem, error) {
	if problems := source.flaws(); len(problems) > 0 {
		return nil, nil, &SourceError{problems}
	}

	native, problems, err := loadNative(source)
	if err != nil {
		return nil, nil, err
	}
	return &Catalog{native}, problems, nil
}

// Formatted is a finished message.
type Formatted struct {
	Text string
	// Language is the tag of the language that all of Text is in.
	Language string
}

// Format fills in a message. It uses the fallback language if the one that's asked for has no usable
// template, so an error is always the caller's mistake, and is the same in every language.
func (c *Catalog) Format(message, language string, values Values) (Formatted, error) {
	formatted, err := c.native.format(message, language, values)
	if err != nil {
		return Formatted{}, fmt.Errorf("phrasebook: message %q: %w", message, err)
	}
	return formatted, nil
}

// flaws lists what can't be passed to the library, which has no place for it or would stop without
// saying where it was. Templates are passed as bytes, and the library checks those itself.
func (s Source) flaws() (problems []Problem) {
	checkUTF8 := func(problem Problem, texts ...string) {
		for _, text := range texts {
			if !utf8.ValidString(text) {
				problem.Explanation = fmt.Sprintf("%q isn't UTF-8.", text)
				problems = append(problems, problem)
			}
		}
	}

	checkUTF8(Problem{Language: s.Fallback}, s.Fallback)
	for _, l := range s.Languages {
		owner := Problem{Language: l.Tag}
		checkUTF8(owner, l.Tag, l.DecimalSeparator, l.GroupSeparator, l.MinusSign)
		checkUTF8(owner, l.PairJoiner, l.MiddleJoiner, l.LastJoiner)
		checkUTF8(owner, l.Genders...)
		for _, rule := range l.PluralRules {
			checkUTF8(owner, rule.Form, rule.Condition)
		}
	}

	for _, message := range s.Messages {
		owner := Problem{Message: message.Name}
		checkUTF8(owner, message.Name)
		for _, p := range message.Parameters {
			checkUTF8(owner, p.Name)
			if _, known := kindTags[p.Kind]; !known {
				explanation := fmt.Sprintf(`The value %q needs the kind "text", "person", "number" or "group".`, p.Name)
				problems = append(problems, Problem{Message: message.Name, Explanation: explanation})
			} else if p.Cap != 0 && p.Kind != NumberKind {
				explanation := fmt.Sprintf("The value %q isn't a number, so it can't have a cap.", p.Name)
				problems = append(problems, Problem{Message: message.Name, Explanation: explanation})
			}
		}
	}
	return problems
}
