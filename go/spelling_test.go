package phrasebook

import (
	"errors"
	"testing"
)

// spelledSource has English, these other languages and these messages, each of which says "original".
func spelledSource(tags, names []string) Source {
	source := Source{Fallback: "en", Languages: testSource().Languages[:1:1]}
	for _, tag := range tags {
		source.Languages = append(source.Languages, Language{Tag: tag, DecimalSeparator: "."})
	}
	for _, name := range names {
		source.Messages = append(source.Messages, Message{Name: name, Template: "original"})
	}
	return source
}

func TestBadByteIsNotTheReplacementCharacterInSending(t *testing.T) {
	source := spelledSource([]string{"x\uFFFD"}, []string{"m\uFFFD"})
	source.Translations = []Translation{{"m\uFFFD", "x\uFFFD", "translated"}}
	c := mustLoad(t, source)

	expectText(t, c, "m\uFFFD", "x\uFFFD", nil, "x\uFFFD: translated")
	expectText(t, c, "m\uFFFD", "x\xff", nil, "en: original")
	if got, err := c.Format("m\xff", "en", nil); !errors.Is(err, ErrUnknownMessage) {
		t.Errorf("got %q, %v", got, err)
	}
}

func TestBadByteIsNotTheReplacementCharacterInATranslation(t *testing.T) {
	for want, translation := range map[string]Translation{
		"There's no such language.": {"m\uFFFD", "x\xff", "translated"},
		"There's no such message.":  {"m\xff", "x\uFFFD", "translated"},
	} {
		source := spelledSource([]string{"x\uFFFD"}, []string{"m\uFFFD"})
		source.Translations = []Translation{translation}
		c, problems, err := Load(source)
		if err != nil || len(problems) != 1 || problems[0].IsWarning || problems[0].Explanation != want {
			t.Fatalf("%q: got %v, %v", translation, problems, err)
		}
		expectText(t, c, "m\uFFFD", "x\uFFFD", nil, "en: original")
	}
}
