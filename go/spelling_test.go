package phrasebook

import (
	"errors"
	"fmt"
	"slices"
	"testing"
	"unicode/utf8"
)

// spelledSource has English, these other languages and these messages, each of which says "original".
func spelledSource(tags, names []string) Source {
	source := Source{Fallback: "en", Languages: testSource().Languages[:1:1]}
	for _, tag := range tags {
		source.Languages = append(source.Languages, Language{Tag: tag, DecimalSeparator: "."})
	}
	for _, name := range names {
		source.Messages = append(source.Messages, Message{Name: name, Template: "original"})
	}
	return source
}

func TestBadByteIsNotTheReplacementCharacterInSending(t *testing.T) {
	source := spelledSource([]string{"x\uFFFD"}, []string{"m\uFFFD"})
	source.Translations = []Translation{{"m\uFFFD", "x\uFFFD", "translated"}}
	c := mustLoad(t, source)

	expectText(t, c, "m\uFFFD", "x\uFFFD", nil, "x\uFFFD: translated")
	expectText(t, c, "m\uFFFD", "x\xff", nil, "en: original")
	if got, err := c.Format("m\xff", "en", nil); !errors.Is(err, ErrUnknownMessage) {
		t.Errorf("got %q, %v", got, err)
	}
}

func TestBadByteIsNotTheReplacementCharacterInATranslation(t *testing.T) {
	for want, translation := range map[string]Translation{
		"There's no such language.": {"m\uFFFD", "x\xff", "translated"},
		"There's no such message.":  {"m\xff", "x\uFFFD", "translated"},
	} {
		source := spelledSource([]string{"x\uFFFD"}, []string{"m\uFFFD"})
		source.Translations = []Translation{translation}
		c, problems, err := Load(source)
		if err != nil || len(problems) != 1 || problems[0].IsWarning || problems[0].Explanation != want {
			t.Fatalf("%q: got %v, %v", translation, problems, err)
		}
		expectText(t, c, "m\uFFFD", "x\uFFFD", nil, "en: original")
	}
}

// The catalog has whatever a bad spelling might be turned into, by dropping or replacing its bytes.
func TestTagsAndNamesFindOnlyTheirOwnBytes(t *testing.T) {
	pieces := []string{"", "a", "?", "\uFFFD", "\u00ff", "\xff", "\xc3", "\xed\xa0\x80"}
	var spellings []string
	for _, first := range pieces {
		for _, second := range pieces {
			spellings = append(spellings, first+second)
		}
	}
	slices.Sort(spellings)
	spellings = slices.Compact(spellings)
	names := slices.DeleteFunc(slices.Clone(spellings), func(s string) bool { return !utf8.ValidString(s) })
	tags := names[1:] // A name can be empty, but a tag can't.

	source := spelledSource(tags, names)
	for _, name := range spellings {
		for _, tag := range spellings {
			source.Translations = append(source.Translations, Translation{name, tag, fmt.Sprintf("%x/%x", name, tag)})
		}
	}
	slices.Reverse(source.Translations) // Bad spellings now come before most of the good ones.

	c, problems, err := Load(source)
	if err != nil || len(problems) != len(source.Translations)-len(names)*len(tags) {
		t.Fatal(err, len(problems))
	}
	for _, given := range source.Translations {
		var want Formatted
		if slices.Contains(names, given.Message) {
			want = Formatted{"original", "en"}
			if slices.Contains(tags, given.Language) {
				want = Formatted{given.Template, given.Language}
			}
		}
		got, err := c.Format(given.Message, given.Language, nil)
		if got != want || errors.Is(err, ErrUnknownMessage) != (want == Formatted{}) {
			t.Fatalf("%q: got %q, %v, want %q", given, got, err, want)
		}
	}
}
