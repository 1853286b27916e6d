package phrasebook

import (
	"errors"
	"runtime"
	"testing"
	"time"
)

// saying returns a catalog whose only message, "m", is this text.
func saying(t *testing.T, text string) *Catalog {
	t.Helper()
	source := testSource()
	source.Messages = []Message{{Name: "m", Template: text}}
	return mustLoad(t, source)
}

// collectGarbage has dropped catalogs freed, and then loads others, which reuse their memory.
func collectGarbage(t *testing.T) {
	t.Helper()
	for range 3 {
		runtime.GC()
		time.Sleep(time.Millisecond) // Cleanups run on another goroutine.
		saying(t, "from another catalog")
	}
}

func TestCopyOutlivesTheCatalogThatWasLoaded(t *testing.T) {
	service := struct{ catalog Catalog }{*saying(t, "hello")}
	for i := 0; i < 10 && !t.Failed(); i++ {
		collectGarbage(t)
		expectText(t, &service.catalog, "m", "en", nil, "en: hello")
	}
}

func TestZeroCatalogHasNoMessages(t *testing.T) {
	var c Catalog
	if _, err := c.Format("m", "en", nil); !errors.Is(err, ErrUnknownMessage) {
		t.Error(err)
	}
}
