package phrasebook

import (
	"errors"
	"fmt"
	"math"
	"runtime"
	"strings"
	"sync"
	"sync/atomic"
	"testing"
)

func added(name, gender string, n int64) Values {
	return Values{"who": Person(name, gender), "n": Int(n)}
}

func expectText(t *testing.T, c *Catalog, message, language string, values Values, want string) {
	t.Helper()
	got, err := c.Format(message, language, values)
	if err != nil || got.Language+": "+got.Text != want {
		t.Errorf("got %.200q, %v, want %.200q", got, err, want)
	}
}

func TestWordingAgreesWithTheDisplayedNumber(t *testing.T) {
	c := mustLoad(t, testSource(addedInZorvan))
	for want, far := range map[string]Value{
		"1 mile":                           Float(0.999),
		"1.01 miles":                       Float(1.005),
		"0 miles":                          Float(math.Copysign(0, -1)),
		"-1 mile":                          Decimal("-1.000"),
		"-9,223,372,036,854,775,808 miles": Int(math.MinInt64),
		"1" + strings.Repeat(",000", 100) + " miles": Float(1e300),
	} {
		expectText(t, c, "walked", "en", Values{"far": far}, "en: "+want)
	}
	expectText(t, c, "rated", "en", Values{"album": Text("A"), "stars": Int(1)}, "en: A: 1.0 stars")
	expectText(t, c, "added", "zv", added("Oru", "elder", -1234561), "zv: Oru selo −12'34'561 pik")
	expectText(t, c, "added", "zv", added("Ann", "female", 1234), "zv: Ann sela 1234 pikov")
}

func TestLanguageAndTemplatesArriveUnchanged(t *testing.T) {
	source := testSource()
	source.Fallback = "zv"
	source.Languages[1].GroupSeparator = "\u00a0"
	source.Messages = source.Messages[1:2]
	source.Messages[0].Template = " {far} {far: part {vel} lone {va} other {vov}}\n"
	source.Translations = []Translation{{"walked", "en", "\t{far} {far: one {mile} other {miles}} "}}

	c := mustLoad(t, source)
	values := Values{"far": Decimal("-1234567.891")}
	expectText(t, c, "walked", "xx", values, "zv:  −12\u00a034\u00a0567,89 vel\n")
	expectText(t, c, "walked", "en", values, "en: \t-1,234,567.89 miles ")
}

func TestTagsAreComparedExactly(t *testing.T) {
	c := mustLoad(t, testSource(addedInZorvan))
	for _, language := range []string{"zv-BR", "ZV", "zv ", "zv\xff"} {
		expectText(t, c, "added", language, added("Ann", "", 1), "en: Ann added 1 photo")
	}
}

func TestUnknownGenderIsNeutral(t *testing.T) {
	c := mustLoad(t, testSource(addedInZorvan))
	for _, gender := range []string{"", "male", "neutral", "\xff", "Female", "female ", "elder\xff"} {
		expectText(t, c, "added", "zv", added("Kim", gender, 1), "zv: Kim sel 1 pik")
	}
}

func TestMissingFormFallsBackWhole(t *testing.T) {
	broken := addedInZorvan
	broken.Template = strings.Replace(broken.Template, "part, ", "", 1)
	c, problems, err := Load(testSource(broken))
	if err != nil || len(problems) != 1 {
		t.Fatal(err, problems)
	}
	for _, language := range []string{"zv", "xx", "", "\xff"} {
		expectText(t, c, "added", language, added("Ann", "female", 100021), "en: Ann added 100,021 photos")
	}
}

func TestNamesAreExact(t *testing.T) {
	c := mustLoad(t, testSource())
	for _, name := range []string{"", "{n}", "{n: other {x}}", `}\{`, "%s", " a\x00\n", "e\u0301\u202e"} {
		expectText(t, c, "added", "en", added(name, "", 1), "en: "+name+" added 1 photo")
		expectText(t, c, "rated", "en", Values{"album": Text(name), "stars": Int(2)}, "en: "+name+": 2.0 stars")
	}
}

func TestOtherValuesAreIgnored(t *testing.T) {
	values := Values{"far": Int(2), "Far": Int(1), "\xff": Decimal("none"), "": Text("")}
	expectText(t, mustLoad(t, testSource()), "walked", "en", values, "en: 2 miles")
}

func TestCallersMistakesAreErrors(t *testing.T) {
	c := mustLoad(t, testSource())
	for _, test := range []struct {
		message string
		values  Values
		want    error
	}{
		{"\xff", nil, ErrUnknownMessage},
		{"walked", nil, ErrMissingValue},
		{"walked", Values{"far": Text("1")}, ErrWrongKind},
		{"walked", Values{"far": {}}, ErrWrongKind},
		{"walked", Values{"far": Float(math.NaN())}, ErrNotANumber},
		{"walked", Values{"far": Float(math.Inf(1))}, ErrNotANumber},
		{"added", added("caf\xe9", "", 1), ErrNotUTF8},
		{"rated", Values{"album": Text("caf\xe9"), "stars": Int(1)}, ErrNotUTF8},
	} {
		if got, err := c.Format(test.message, "en", test.values); got.Text != "" || !errors.Is(err, test.want) {
			t.Errorf("%v: got %q, %v", test, got, err)
		}
	}

	_, err := c.Format("walked", "en", nil)
	if err.Error() != `phrasebook: message "walked": the value "far" is missing` {
		t.Error(err)
	}
}

func TestSendingWhileCatalogsAreReplacedAndFreed(t *testing.T) {
	var current atomic.Pointer[Catalog]
	current.Store(mustLoad(t, testSource(addedInZorvan)))

	var senders sync.WaitGroup
	var done atomic.Bool
	defer senders.Wait()
	defer done.Store(true)
	for sender := range 8 {
		senders.Add(1)
		go func() {
			defer senders.Done()
			for i := 0; !done.Load() && !t.Failed(); i++ {
				name := fmt.Sprint(sender, "/", i)
				expectText(t, current.Load(), "added", "zv", added(name, "elder", 21), "zv: "+name+" selo 21 pik")
			}
		}()
	}

	for range 30 {
		current.Store(mustLoad(t, testSource(addedInZorvan)))
		runtime.GC()
	}
}

func BenchmarkFormat(b *testing.B) {
	c := mustLoad(b, testSource(addedInZorvan))
	b.RunParallel(func(pb *testing.PB) {
		for pb.Next() {
			if _, err := c.Format("added", "zv", added("Ann", "female", 1234567)); err != nil {
				b.Error(err)
			}
		}
	})
}
