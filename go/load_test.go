package phrasebook

import (
	"cmp"
	"errors"
	"reflect"
	"slices"
	"strings"
	"testing"
	"unicode"
	"unsafe"
)

// testSource has English, and an invented language whose rules look at last digits and decimals.
func testSource(translations ...Translation) Source {
	return Source{
		Fallback: "en",
		Languages: []Language{{
			Tag:              "en",
			PluralRules:      []PluralRule{{"one", "i = 1 and v = 0"}},
			Genders:          []string{"female", "male"},
			DecimalSeparator: ".", GroupSeparator: ",", GroupSizes: []uint8{3},
		}, {
			Tag:              "zv",
			PluralRules:      []PluralRule{{"part", "f != 0"}, {"lone", "v = 0 and i % 10 = 1"}},
			Genders:          []string{"female", "elder"},
			DecimalSeparator: ",", GroupSeparator: "'", GroupSizes: []uint8{3, 2},
			MinDigitsToGroup: 5, MinusSign: "−",
		}},
		Messages: []Message{{
			Name:       "added",
			Parameters: []Parameter{{Name: "who", Kind: PersonKind}, {Name: "n", Kind: NumberKind}},
			Template:   "{who} added {n} {n: one {photo} other {photos}}",
		}, {
			Name:       "walked",
			Parameters: []Parameter{{Name: "far", Kind: NumberKind, MaxDecimals: 2}},
			Template:   "{far} {far: one {mile} other {miles}}",
		}, {
			Name: "rated",
			Parameters: []Parameter{
				{Name: "album", Kind: TextKind},
				{Name: "stars", Kind: NumberKind, MinDecimals: 1, MaxDecimals: 1},
			},
			Template: "{album}: {stars} {stars: one {star} other {stars}}",
		}},
		Translations: translations,
	}
}

var addedInZorvan = Translation{"added", "zv",
	"{who} {who: female {sela} elder {selo} neutral {sel}} {n} {n: lone {pik} part, other {pikov}}"}

func mustLoad(t testing.TB, source Source) *Catalog {
	t.Helper()
	catalog, problems, err := Load(source)
	if err != nil || len(problems) > 0 {
		t.Fatal(err, problems)
	}
	return catalog
}

func TestGoodSourceLoads(t *testing.T) { mustLoad(t, testSource(addedInZorvan)) }

func TestTranslatorsMistakesAreReturned(t *testing.T) {
	_, problems, err := Load(testSource(
		Translation{"added", "zv", "{n} {n: lone, part, other {pik}}\né {who: female, elder {{who}}}"},
		Translation{"walked", "zv", "caf\xe9"},
		Translation{"\xff", "", "x"},
		Translation{"rated", "zv", "{stars: lone, part, other {{stars}}}"},
	))
	want := []Problem{
		{Message: "added", Language: "zv", Line: 2, Column: 3,
			Explanation: `The choice by "who" has no wording for "neutral". Add neutral {…}, for someone whose gender isn't known.`},
		{Message: "walked", Language: "zv", Explanation: "This isn't UTF-8. Save it in that encoding."},
		{Message: "\uFFFD", Explanation: "There's no such language."},
		{Message: "rated", Language: "zv", Line: 1, Column: 1, IsWarning: true,
			Explanation: `The original shows "album", but this never does. To show it, write {album}.`},
	}
	if err != nil || !slices.Equal(problems, want) {
		t.Errorf("got %v, %v", problems, err)
	}
}

func TestBadSourceIsAnError(t *testing.T) {
	for want, spoil := range map[string]func(*Source){
		`The fallback language isn't defined.`: func(s *Source) { *s = Source{} },
		`language "zv": A group of digits has the size 0.`: func(s *Source) {
			s.Languages[1].GroupSizes = []uint8{0}
		},
		`language "zv": Joining names needs all three joiners: for a pair, the middle and the last name.`: func(s *Source) {
			s.Languages[1].PairJoiner = "+"
		},
		`message "added": The value "who" needs the kind "text", "person", "number" or "group".`: func(s *Source) {
			s.Messages[0].Parameters[0].Kind = ""
		},
		`message "rated", language "en", line 1, column 1: This can come out blank. Write the whole message.`: func(s *Source) {
			s.Messages[2].Template = ""
		},
	} {
		source := testSource()
		spoil(&source)
		catalog, _, err := Load(source)
		var bad *SourceError
		if catalog != nil || !errors.As(err, &bad) || err.Error() != "phrasebook: "+want {
			t.Errorf("got %v, want %s", err, want)
		}
	}
}

// withMarks has one message, which is just a number, in a language that writes numbers with these.
func withMarks(decimal, group, minus string) Source {
	language := Language{Tag: "zv", DecimalSeparator: decimal, GroupSeparator: group, MinusSign: minus}
	if group != "" {
		language.GroupSizes = []uint8{3}
	}
	return Source{
		Fallback:  "zv",
		Languages: []Language{language},
		Messages: []Message{{
			Name:       "number",
			Parameters: []Parameter{{Name: "n", Kind: NumberKind, MaxDecimals: 1}},
			Template:   "{n}",
		}},
	}
}

func TestMinusSignThatIsASeparatorIsAnError(t *testing.T) {
	for _, c := range []struct{ decimal, group, minus, separator string }{
		{".", ",", ".", "decimal"},
		{".", ",", ",", "group"},
		{"-", ",", "", "decimal"},
	} {
		catalog, _, err := Load(withMarks(c.decimal, c.group, c.minus))
		var bad *SourceError
		want := `phrasebook: language "zv": The minus sign is the same as the ` + c.separator + " separator."
		if catalog != nil || !errors.As(err, &bad) || err.Error() != want {
			t.Errorf("%q: got %v, want %s", c, err, want)
		}
	}

	expectText(t, mustLoad(t, withMarks(".", ",", "−")), "number", "zv", Values{"n": Int(-5)}, "zv: −5")
	expectText(t, mustLoad(t, withMarks(".", "", "")), "number", "zv", Values{"n": Int(-5)}, "zv: -5")
}

func TestLanguageLoadsJustWhenEachMarkInANumberHasOneMeaning(t *testing.T) {
	marks := []string{".", ",", "-", "−", "\u00a0", "--"}
	for _, decimal := range marks {
		for _, group := range append(marks, "") {
			for _, minus := range append(marks, "") {
				text := cmp.Or(minus, "-") + "1" + group + "234" + decimal + "5"
				seen := strings.FieldsFunc(text, unicode.IsDigit)
				slices.Sort(seen)
				isClear := len(slices.Compact(seen)) == len(seen)

				catalog, _, err := Load(withMarks(decimal, group, minus))
				var bad *SourceError
				if isClear && err == nil {
					expectText(t, catalog, "number", "zv", Values{"n": Decimal("-1234.5")}, "zv: "+text)
				} else if isClear || !errors.As(err, &bad) || bad.Problems[0].Language != "zv" {
					t.Errorf("%q: got %v", text, err)
				}
			}
		}
	}
}

func TestLanguageThatIsNotUTF8IsAnError(t *testing.T) {
	source := testSource()
	source.Languages[1].GroupSeparator = "\xa0"
	catalog, _, err := Load(source)
	var bad *SourceError
	want := `phrasebook: language "zv": "\xa0" isn't UTF-8.`
	if catalog != nil || !errors.As(err, &bad) || err.Error() != want {
		t.Errorf("got %v, want %s", err, want)
	}
	mustLoad(t, testSource())
}

// eachString visits every string in a value, so a field that's added later is covered too.
func eachString(v reflect.Value, visit func(reflect.Value)) {
	switch v.Kind() {
	case reflect.String:
		visit(v)
	case reflect.Slice:
		for i := range v.Len() {
			eachString(v.Index(i), visit)
		}
	case reflect.Struct:
		for i := range v.NumField() {
			eachString(v.Field(i), visit)
		}
	}
}

func TestAnyTextThatIsNotUTF8IsTracedToItsOwner(t *testing.T) {
	source := testSource()
	spoilEach := func(owner any, isOwners func(Problem) bool) {
		eachString(reflect.ValueOf(owner).Elem(), func(field reflect.Value) {
			good := field.String()
			defer field.SetString(good)
			field.SetString(good + "\xe9")

			var bad *SourceError
			if _, _, err := Load(source); !errors.As(err, &bad) || !isOwners(bad.Problems[0]) {
				t.Errorf("%q: got %v", field, err)
			}
		})
	}

	spoilEach(&source.Fallback, func(p Problem) bool { return p.Language == source.Fallback })
	for i := range source.Languages {
		spoilEach(&source.Languages[i], func(p Problem) bool { return p.Language == source.Languages[i].Tag })
	}
	for i := range source.Messages {
		spoilEach(&source.Messages[i], func(p Problem) bool { return p.Message == source.Messages[i].Name })
	}
}

func TestCatalogKeepsNoneOfTheSourcesMemory(t *testing.T) {
	var buffers [][]byte
	source := testSource(addedInZorvan)
	zv := &source.Languages[1]
	for _, s := range []*string{
		&source.Fallback, &zv.Tag, &zv.GroupSeparator, &zv.Genders[1], &zv.PluralRules[1].Form,
		&source.Messages[0].Name, &source.Messages[0].Parameters[0].Name, &source.Translations[0].Template,
	} {
		buffer := []byte(*s)
		*s = unsafe.String(&buffer[0], len(buffer))
		buffers = append(buffers, buffer)
	}

	c := mustLoad(t, source)
	for _, buffer := range buffers {
		clear(buffer)
	}
	expectText(t, c, "added", "zv", added("Oru", "elder", 100001), "zv: Oru selo 1'00'001 pik")
	expectText(t, c, "added", "xx", added("Oru", "elder", 1), "en: Oru added 1 photo")
}
