package phrasebook

import (
	"errors"
	"fmt"
	"math"
	"strings"
	"testing"
	"time"
)

// groupSource has one message, "liked". Zed's three joiners all differ.
func groupSource(maxNames int) Source {
	english := testSource().Languages[0]
	english.PairJoiner, english.MiddleJoiner, english.LastJoiner = " and ", ", ", " and "
	french := english
	french.Tag, french.PluralRules = "fr", []PluralRule{{"one", "i = 0, 1"}}
	french.PairJoiner, french.LastJoiner = " et ", " et "
	zed := Language{Tag: "zed", DecimalSeparator: ".", PairJoiner: "+", MiddleJoiner: ";", LastJoiner: "&"}

	return Source{
		Fallback:  "en",
		Languages: []Language{english, french, zed},
		Messages: []Message{{
			Name:       "liked",
			Parameters: []Parameter{{Name: "likers", Kind: GroupKind, MaxNames: maxNames}},
			Template: "{likers}{likers.others: =0 {} one { and {likers.others} other} " +
				"other { and {likers.others} others}} {likers.count: one {likes} other {like}} your photo",
		}},
		Translations: []Translation{
			{"liked", "zed", "{likers}{likers.others: =0 {} other {/{likers.others}}}"},
			{"liked", "fr", "{likers}{likers.others: =0 {} one, other { (+{likers.others})}} : " +
				"{likers.count: one {{likers: female {ravie} male {ravi} neutral {ravi·e}}} " +
				"other {{likers: female {ravies} male {ravis} neutral {ravi·es}}}}"},
		},
	}
}

var ann, bea, bob = Member{"Ann", "female"}, Member{"Bea", "female"}, Member{"Bob", "male"}

func TestGroupsArriveWhole(t *testing.T) {
	c := mustLoad(t, groupSource(3))
	for want, likers := range map[string]Value{
		"en: Ann likes your photo":                      Group(ann),
		"en: Ann and Bob like your photo":               GroupOfSize(2, ann, bob),
		"en: Ann, Bob and 1,234 others like your photo": GroupOfSize(1236, ann, bob),
		"zed: {likers}+":                                Group(Member{Name: "{likers}"}, Member{}),
		"zed: Ann;Bea&Bob":                              Group(ann, bea, bob),
		"zed: Ann;Bea;Bob/1":                            Group(ann, bea, bob, ann),
		"zed: Ann/9223372036854775806":                  GroupOfSize(math.MaxInt64, ann),
		"fr: Ann, Bea, Ann (+1) : ravies":               Group(ann, bea, ann, bea),
		"fr: Ann, Bea, Ann (+1) : ravi·es":              Group(ann, bea, ann, bob),
		"fr: Ann et Cat : ravi·es":                      Group(ann, Member{"Cat", "female\xff"}),
	} {
		language, _, _ := strings.Cut(want, ":")
		expectText(t, c, "liked", language, Values{"likers": likers}, want)
	}
}

func TestGroupIsNotChangedByItsCallersSlice(t *testing.T) {
	c, people := mustLoad(t, groupSource(2)), []Member{ann, bob}
	groups := []Value{Group(people...), GroupOfSize(2, people...)}
	clear(people)
	for _, likers := range groups {
		expectText(t, c, "liked", "zed", Values{"likers": likers}, "zed: Ann+Bob")
	}
}

func TestGroupHasToShowAName(t *testing.T) {
	for _, maxNames := range []int{0, -1} {
		_, _, err := Load(groupSource(maxNames))
		if want := `phrasebook: message "liked": The group "likers" has to show at least 1 name.`; fmt.Sprint(err) != want {
			t.Errorf("got %v, want %s", err, want)
		}
	}
}

func TestBadGroupIsAnErrorInEveryLanguage(t *testing.T) {
	c := mustLoad(t, groupSource(2))
	for likers, want := range map[Value]error{
		Group():                                  ErrNoPeople,
		GroupOfSize(5):                           ErrNoPeople,
		GroupOfSize(1, ann, bob):                 ErrSizeTooSmall,
		GroupOfSize(0, ann):                      ErrSizeTooSmall,
		GroupOfSize(-1, ann):                     ErrSizeTooSmall,
		Person("Ann", "female"):                  ErrWrongKind,
		Group(ann, bob, Member{Name: "Ren\xe9"}): ErrNotUTF8,
	} {
		for _, language := range []string{"en", "fr"} {
			if got, err := c.Format("liked", language, Values{"likers": likers}); got.Text != "" || !errors.Is(err, want) {
				t.Errorf("%s: got %q, %v, want %v", language, got, err, want)
			}
		}
	}
}

func TestLargeGroup(t *testing.T) {
	people, names := []Member{ann, bob}, []string{"Ann", "Bob"}
	for i := range 99_998 {
		names = append(names, fmt.Sprint("p", i))
		people = append(people, Member{names[i+2], "female"})
	}

	c, start := mustLoad(t, groupSource(2)), time.Now()
	expectText(t, c, "liked", "en", Values{"likers": Group(people...)}, "en: Ann, Bob and 99,998 others like your photo")
	if took := time.Since(start); took >= time.Second {
		t.Errorf("took %v", took)
	}

	everyone := "zed: " + strings.Join(names[:99_999], ";") + "&p99997"
	expectText(t, mustLoad(t, groupSource(100_000)), "liked", "zed", Values{"likers": Group(people...)}, everyone)
}
