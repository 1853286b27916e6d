package phrasebook

import (
	"errors"
	"fmt"
	"math/rand"
	"runtime"
	"testing"
	"time"
)

// saying returns a catalog whose only message, "m", is this text.
func saying(t *testing.T, text string) *Catalog {
	t.Helper()
	source := testSource()
	source.Messages = []Message{{Name: "m", Template: text}}
	return mustLoad(t, source)
}

// collectGarbage has dropped catalogs freed, and then loads others, which reuse their memory.
func collectGarbage(t *testing.T) {
	t.Helper()
	for range 3 {
		runtime.GC()
		time.Sleep(time.Millisecond) // Cleanups run on another goroutine.
		saying(t, "from another catalog")
	}
}

func TestCopyOutlivesTheCatalogThatWasLoaded(t *testing.T) {
	service := struct{ catalog Catalog }{*saying(t, "hello")}
	for i := 0; i < 10 && !t.Failed(); i++ {
		collectGarbage(t)
		expectText(t, &service.catalog, "m", "en", nil, "en: hello")
	}
}

func TestZeroCatalogHasNoMessages(t *testing.T) {
	var c Catalog
	if _, err := c.Format("m", "en", nil); !errors.Is(err, ErrUnknownMessage) {
		t.Error(err)
	}
}

// Whatever Go lets a caller do with a value, a Catalog goes on saying what was loaded into it.
func TestCatalogsAreOrdinaryValues(t *testing.T) {
	random := rand.New(rand.NewSource(1))
	catalogs := []*Catalog{saying(t, "a"), saying(t, "b"), saying(t, "c")}
	texts := []string{"a", "b", "c"} // A zero Catalog's is empty.
	for step := range 300 {
		to, from := random.Intn(len(catalogs)), random.Intn(len(catalogs))
		switch random.Intn(7) {
		case 0, 1:
			texts[to] = fmt.Sprint("step ", step)
			catalogs[to] = saying(t, texts[to])
		case 2:
			catalogs[to], texts[to] = catalogs[from], texts[from]
		case 3:
			copied := *catalogs[from]
			catalogs[to], texts[to] = &copied, texts[from]
		case 4:
			*catalogs[to] = *catalogs[from]
			for i := range catalogs {
				if catalogs[i] == catalogs[to] {
					texts[i] = texts[from]
				}
			}
		case 5:
			catalogs[to], texts[to] = &Catalog{}, ""
		case 6:
			collectGarbage(t)
		}

		for i, c := range catalogs {
			got, err := c.Format("m", "en", nil)
			if got.Text != texts[i] || errors.Is(err, ErrUnknownMessage) != (texts[i] == "") {
				t.Fatalf("step %d: got %q, %v, want %q", step, got.Text, err, texts[i])
			}
		}
	}
}
