package phrasebook

import (
	"errors"
	"math"
	"strings"
	"testing"
)

// capSource has one message, "m", which only shows this value.
func capSource(n Parameter) Source {
	source := testSource()
	n.Name = "n"
	source.Messages = []Message{{Name: "m", Parameters: []Parameter{n}, Template: "{n}"}}
	return source
}

func TestCapsArriveWhole(t *testing.T) {
	for _, c := range []struct {
		cap  int64
		n    Value
		want string
	}{
		{0, Int(1482), "1,482.0"},
		{2, Int(3), "2+"},
		{50, Float(50.04), "50.0"},
		{50, Float(50.05), "50+"},
		{99, Int(-1500), "-1,500.0"},
		{9999, Decimal(strings.Repeat("999", 1<<20)), "9,999+"},
		{math.MaxInt64, Float(1e300), "9,223,372,036,854,775,807+"},
	} {
		catalog := mustLoad(t, capSource(Parameter{Kind: NumberKind, MinDecimals: 1, MaxDecimals: 1, Cap: c.cap}))
		expectText(t, catalog, "m", "en", Values{"n": c.n}, "en: "+c.want)
	}
}

func TestBadCapIsAnError(t *testing.T) {
	const tooSmall = "needs a cap of at least 2, or 0 for no cap."
	const notANumber = "isn't a number, so it can't have a cap."
	for n, reason := range map[Parameter]string{
		{Kind: NumberKind, Cap: 1}:              tooSmall,
		{Kind: NumberKind, Cap: -5}:             tooSmall,
		{Kind: TextKind, Cap: 99}:               notANumber,
		{Kind: TextKind, Cap: -5}:               notANumber,
		{Kind: PersonKind, Cap: 99}:             notANumber,
		{Kind: GroupKind, MaxNames: 2, Cap: 99}: notANumber,
	} {
		catalog, _, err := Load(capSource(n))
		var bad *SourceError
		want := `phrasebook: message "m": The value "n" ` + reason
		if catalog != nil || !errors.As(err, &bad) || err.Error() != want {
			t.Errorf("%v: got %v, want %s", n, err, want)
		}
	}
}
