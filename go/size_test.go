package phrasebook

import (
	"fmt"
	"strings"
	"testing"
	"time"
)

func TestLargeCatalog(t *testing.T) {
	source := testSource()
	message, language := source.Messages[0], source.Languages[1]
	for i := range 2000 {
		message.Name = fmt.Sprint("m", i)
		source.Messages = append(source.Messages, message)
	}
	for i := range 50 {
		language.Tag = fmt.Sprint("l", i)
		source.Languages = append(source.Languages, language)
		for _, m := range source.Messages[3:] {
			source.Translations = append(source.Translations, Translation{m.Name, language.Tag, addedInZorvan.Template})
		}
	}

	c := mustLoad(t, source)
	expectText(t, c, "m1999", "l49", added("Oru", "elder", 21), "l49: Oru selo 21 pik")
}

func TestLargeTemplatesAndValues(t *testing.T) {
	long := Translation{"added", "zv", strings.Repeat(addedInZorvan.Template, 10_000)}
	c := mustLoad(t, testSource(long))
	expectText(t, c, "added", "zv", added("A", "", 1), "zv: "+strings.Repeat("A sel 1 pik", 10_000))

	name := strings.Repeat("{é}", 1<<20)
	values := Values{"who": Person(name, ""), "n": Decimal(strings.Repeat("999", 1<<20) + ".5")}
	expectText(t, c, "added", "en", values, "en: "+name+" added 1"+strings.Repeat(",000", 1<<20)+" photos")
}

func TestChoiceWithManyExactNumbers(t *testing.T) {
	var exacts strings.Builder
	for n := range 20_000 {
		fmt.Fprintf(&exacts, "=%d { pik} ", n)
	}

	// This takes a few hundredths of a second, or a minute if each wording looks at all of the others.
	start := time.Now()
	c := mustLoad(t, testSource(Translation{"added", "zv", "{who}{n: " + exacts.String() + "lone, part, other {{n}}}"}))
	if took := time.Since(start); took > 10*time.Second {
		t.Errorf("took %v", took)
	}
	expectText(t, c, "added", "zv", added("Ann", "", 19_999), "zv: Ann pik")
}

func TestManyChoicesThatHideTheNumber(t *testing.T) {
	var choices strings.Builder
	for n := range 20_000 {
		fmt.Fprintf(&choices, "{n: =%d, lone {a} part, other {{n}}}", n)
	}

	// This takes a few tenths of a second, or minutes if each wording's numbers are tried on every choice.
	start := time.Now()
	_, problems, err := Load(testSource(Translation{"added", "zv", "{who}" + choices.String()}))
	if took := time.Since(start); err != nil || len(problems) != 20_000 || took > 10*time.Second {
		t.Errorf("took %v, with %d problems and %v", took, len(problems), err)
	}
}

func TestHostileTemplatesSpoilOnlyThemselves(t *testing.T) {
	nested := func(depth int) string {
		return strings.Repeat("{n: lone, part, other {", depth) + "{who} {n}" + strings.Repeat("}}", depth)
	}
	c, problems, err := Load(testSource(
		Translation{"added", "zv", nested(100_000)},
		Translation{"walked", "zv", strings.Repeat("{é}", 100_000)},
		Translation{"added", "zv", nested(32)},
	))
	// The second has a problem for each unknown value, and one for having no choice by "far".
	if err != nil || len(problems) != 100_002 || problems[100_001].Column != 299_998 {
		t.Fatal(err, len(problems))
	}
	expectText(t, c, "added", "zv", added("Ann", "", 1), "zv: Ann 1")
	expectText(t, c, "walked", "zv", Values{"far": Int(1)}, "en: 1 mile")
}
