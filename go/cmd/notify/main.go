// Notify is a small notification service. It loads catalog.json, prints what the translators need to
// mend, and "delivers" a few messages by printing them.
package main

import (
	_ "embed"
	"encoding/json"
	"fmt"
	"log"

	"phrasebook"
)

//go:embed catalog.json
var catalogJSON []byte

type notification struct {
	message string
	values  phrasebook.Values
}

var (
	ann = phrasebook.Member{Name: "Ann", Gender: "female"}
	bea = phrasebook.Member{Name: "Bea", Gender: "female"}
)

var outbox = []notification{
	photosAdded("Ann", "female", 1),
	photosAdded("Oru", "elder", 3),
	photosAdded("{count}", "", 1234561),
	{"walk_finished", phrasebook.Values{"distance": phrasebook.Float(0.96)}},
	{"walk_finished", phrasebook.Values{"distance": phrasebook.Float(1234.56)}},
	{"photo_liked", phrasebook.Values{"likers": phrasebook.Group(ann)}},
	{"photo_liked", phrasebook.Values{"likers": phrasebook.Group(ann, bea)}},
	{"photo_liked", phrasebook.Values{"likers": phrasebook.GroupOfSize(1236, ann, bea)}},
	{"photos_unseen", phrasebook.Values{"count": phrasebook.Int(82)}},
	{"photos_unseen", phrasebook.Values{"count": phrasebook.Int(1482)}},
}

func photosAdded(name, gender string, count int64) notification {
	return notification{"photos_added", phrasebook.Values{
		"actor": phrasebook.Person(name, gender),
		"count": phrasebook.Int(count),
	}}
}

func main() {
	var source phrasebook.Source
	if err := json.Unmarshal(catalogJSON, &source); err != nil {
		log.Fatal(err)
	}

	catalog, problems, err := phrasebook.Load(source)
	if err != nil {
		log.Fatal(err)
	}
	for _, problem := range problems {
		fmt.Println("For the translator:", problem)
	}

	for _, language := range []string{"en", "zorvan"} {
		fmt.Printf("\nTo a reader of %s:\n", language)
		for _, n := range outbox {
			formatted, err := catalog.Format(n.message, language, n.values)
			if err != nil {
				log.Fatal(err)
			}
			fmt.Printf("[%s] %s\n", formatted.Language, formatted.Text)
		}
	}
}
