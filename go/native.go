// This is the only file that uses cgo, which can't share the header's unnamed structs between files.

package phrasebook

// #cgo CFLAGS: -I${SRCDIR}/lib
// #cgo LDFLAGS: ${SRCDIR}/lib/libphrasebook.a
// #include <stdlib.h>
// #include <phrasebook.h>
import "C"

import (
	"cmp"
	_ "embed"
	"errors"
	"fmt"
	"runtime"
	"unicode/utf8"
	"unsafe"
)

// Go's build cache doesn't look at an archive in LDFLAGS. Embedding it makes a new one count.
//
//go:embed lib/libphrasebook.a
var _ string

// nativeCatalog is a catalog in the library. The heap that holds its contents is freed once nothing
// points to this, so it's only ever held by pointer.
type nativeCatalog struct{ handle *C.phrasebook_Catalog }

func loadNative(source Source) (*nativeCatalog, []Problem, error) {
	var l lender
	defer l.Unpin()
	lent := l.source(source)

	heap := newHeap()
	handle, problems, err := loadInto(heap, &lent)
	if err != nil {
		freeHeap(heap)
		return nil, nil, err
	}

	catalog := &nativeCatalog{handle}
	runtime.AddCleanup(catalog, freeHeap, heap)
	return catalog, problems, nil
}

func loadInto(heap *C.phrasebook_Heap, source *C.phrasebook_Source) (*C.phrasebook_Catalog, []Problem, error) {
	var result C.phrasebook_CatalogOrBadSource
	err := attempt(func() C.phrasebook_TryStatus {
		return C.phrasebook_try_Catalog_load(heap, source, &result)
	})
	if err != nil {
		return nil, nil, err
	}
	if result.kind != C.phrasebook_CatalogOrBadSource_ok {
		list := &member[C.phrasebook_BadSource](&result.anon0).problems
		return nil, nil, &SourceError{goProblems(&list.data, list.size)}
	}

	handle := member[C.phrasebook_Catalog](&result.anon0)
	var list C.phrasebook_ProblemSlice
	err = attempt(func() C.phrasebook_TryStatus {
		return C.phrasebook_try_Catalog_problems(heap, handle, &list)
	})
	if err != nil {
		return nil, nil, err
	}
	return handle, goProblems(&list.data, list.size), nil
}

func (c *nativeCatalog) format(message, language string, values Values) (Formatted, error) {
	if c == nil {
		return Formatted{}, ErrUnknownMessage
	}
	defer runtime.KeepAlive(c) // Otherwise its memory could be freed during the call.

	var l lender
	defer l.Unpin()
	arguments, err := l.arguments(values)
	if err != nil {
		return Formatted{}, err
	}

	if !utf8.ValidString(message) {
		return Formatted{}, ErrUnknownMessage
	}

	// With a heap of its own, a call can run beside others, and can't lose the catalog if it stops.
	heap := newHeap()
	defer freeHeap(heap)

	var result C.phrasebook_FormattedOrFormatError
	err = attempt(func() C.phrasebook_TryStatus {
		name, tag := str(l.text(message)), str(l.key(language))
		return C.phrasebook_try_Catalog_format(heap, c.handle, name, tag, arguments, &result)
	})
	if err != nil {
		return Formatted{}, err
	}
	if result.kind != C.phrasebook_FormattedOrFormatError_ok {
		return Formatted{}, goFormatError(member[C.phrasebook_FormatError](&result.anon0))
	}

	formatted := member[C.phrasebook_Formatted](&result.anon0)
	return Formatted{goString(&formatted.text), goString(&formatted.language)}, nil
}

func (l *lender) arguments(values Values) (C.phrasebook_ArgumentSlice, error) {
	if len(values) == 0 {
		return C.phrasebook_ArgumentSlice{}, nil
	}

	arguments := make([]C.phrasebook_Argument, 0, len(values))
	for name, value := range values {
		if err := value.flaw(); err != nil {
			return C.phrasebook_ArgumentSlice{}, valueError(name, err)
		}
		arguments = append(arguments, C.phrasebook_Argument{name: l.key(name)})
		l.setValue(&arguments[len(arguments)-1].value, value)
	}
	l.Pin(&arguments[0])
	return C.phrasebook_ArgumentSlice{data: &arguments[0], size: C.size_t(len(arguments))}, nil
}

func (l *lender) setValue(c *C.phrasebook_Value, value Value) {
	switch value.kind {
	case TextKind:
		c.kind = C.phrasebook_Value_text
		*member[C.phrasebook_Text](&c.anon0) = l.text(value.text)
	case PersonKind:
		c.kind = C.phrasebook_Value_person
		*member[C.phrasebook_Person](&c.anon0) = l.person(Member{value.text, value.gender})
	case NumberKind:
		c.kind = C.phrasebook_Value_number
		*member[C.phrasebook_Text](&c.anon0) = l.text(value.text)
	case GroupKind:
		c.kind = C.phrasebook_Value_group
		group := member[C.phrasebook_Group](&c.anon0)
		group.people.data, group.people.size = lendList(l, value.group.people, l.person)
		group.size.is_some, group.size.value = C.bool(value.group.hasSize), C.int64_t(value.group.size)
	}
}

func (l *lender) person(person Member) C.phrasebook_Person {
	return C.phrasebook_Person{name: l.text(person.Name), gender: l.key(person.Gender)}
}

var reasons = [...]error{
	C.phrasebook_Reason_missing:        ErrMissingValue,
	C.phrasebook_Reason_wrong_kind:     ErrWrongKind,
	C.phrasebook_Reason_not_a_number:   ErrNotANumber,
	C.phrasebook_Reason_no_people:      ErrNoPeople,
	C.phrasebook_Reason_size_too_small: ErrSizeTooSmall,
}

func goFormatError(failure *C.phrasebook_FormatError) error {
	if failure.kind == C.phrasebook_FormatError_unknown_message {
		return ErrUnknownMessage
	}
	bad := member[C.phrasebook_BadArgument](&failure.anon0)
	return valueError(goString(&bad.name), reasons[bad.reason])
}

func valueError(name string, reason error) error { return fmt.Errorf("the value %q %w", name, reason) }

var kindTags = map[Kind]C.uint8_t{
	TextKind:   C.phrasebook_Kind_text,
	PersonKind: C.phrasebook_Kind_person,
	NumberKind: C.phrasebook_Kind_number,
	GroupKind:  C.phrasebook_Kind_group,
}

func (l *lender) source(source Source) (c C.phrasebook_Source) {
	c.fallback = l.text(source.Fallback)
	c.languages.data, c.languages.size = lendList(l, source.Languages, l.language)
	c.messages.data, c.messages.size = lendList(l, source.Messages, l.message)
	c.translations.data, c.translations.size = lendList(l, source.Translations, l.translation)
	return c
}

func (l *lender) language(language Language) (c C.phrasebook_Definition) {
	c.tag = l.text(language.Tag)
	c.plural_rules.data, c.plural_rules.size = lendList(l, language.PluralRules, l.pluralRule)
	c.genders.data, c.genders.size = lendList(l, language.Genders, l.text)
	c.style = C.phrasebook_NumberStyle{
		decimal_separator:   l.text(language.DecimalSeparator),
		group_separator:     l.text(language.GroupSeparator),
		group_sizes:         l.bytes(string(language.GroupSizes)),
		min_digits_to_group: C.uint8_t(language.MinDigitsToGroup),
		minus_sign:          l.text(cmp.Or(language.MinusSign, "-")),
	}
	c.joiners = C.phrasebook_Joiners{
		pair:   l.text(language.PairJoiner),
		middle: l.text(language.MiddleJoiner),
		last:   l.text(language.LastJoiner),
	}
	return c
}

func (l *lender) pluralRule(rule PluralRule) C.phrasebook_PluralRule {
	return C.phrasebook_PluralRule{form: l.text(rule.Form), condition: l.text(rule.Condition)}
}

func (l *lender) message(message Message) (c C.phrasebook_Message) {
	c.name = l.text(message.Name)
	c.parameters.data, c.parameters.size = lendList(l, message.Parameters, l.parameter)
	c.template_ = l.bytes(message.Template)
	return c
}

func (l *lender) parameter(parameter Parameter) (c C.phrasebook_Parameter) {
	c.name = l.text(parameter.Name)
	c.kind.kind = kindTags[parameter.Kind]
	if parameter.Kind == GroupKind {
		*member[C.int64_t](&c.kind.anon0) = C.int64_t(parameter.MaxNames)
		return c
	}
	*member[C.phrasebook_Precision](&c.kind.anon0) = C.phrasebook_Precision{
		decimals: C.phrasebook_Decimals{
			min: C.uint8_t(parameter.MinDecimals),
			max: C.uint8_t(parameter.MaxDecimals),
		},
		cap: C.int64_t(parameter.Cap),
	}
	return c
}

func (l *lender) translation(translation Translation) C.phrasebook_Translation {
	return C.phrasebook_Translation{
		message:   l.bytes(translation.Message),
		language:  l.bytes(translation.Language),
		template_: l.bytes(translation.Template),
	}
}

// goProblems takes the address of a list's data, for the reason that goString gives.
func goProblems(data **C.phrasebook_Problem, size C.size_t) []Problem {
	if size == 0 {
		return nil
	}
	found := unsafe.Slice(*data, size)
	problems := make([]Problem, size)
	for i := range found {
		p := &found[i]
		problems[i] = Problem{
			Message:     goString(&p.message),
			Language:    goString(&p.language),
			Line:        int(p.line),
			Column:      int(p.column),
			Explanation: goString(&p.explanation),
			IsWarning:   bool(p.is_warning),
		}
	}
	return problems
}

// newHeap makes a heap for the library's calls, which owns everything that they return.
func newHeap() *C.phrasebook_Heap {
	heap := (*C.phrasebook_Heap)(C.malloc(C.sizeof_phrasebook_Heap))
	*heap = C.phrasebook_Heap{}
	return heap
}

func freeHeap(heap *C.phrasebook_Heap) {
	C.phrasebook_free_heap(heap)
	C.free(unsafe.Pointer(heap))
}

// attempt makes one call, and returns why if the library stopped it.
func attempt(call func() C.phrasebook_TryStatus) error {
	// The reason is kept by thread.
	runtime.LockOSThread()
	defer runtime.UnlockOSThread()

	if call() != C.phrasebook_RETURNED {
		return errors.New("the library stopped: " + C.GoString(C.phrasebook_stopped()))
	}
	return nil
}

// A lender lets the library read Go's memory in place, until Unpin is called.
type lender struct{ runtime.Pinner }

func (l *lender) text(s string) C.phrasebook_Text {
	if s == "" {
		return C.phrasebook_Text{}
	}
	data := unsafe.StringData(s)
	l.Pin(data)
	return C.phrasebook_Text{data: (*C.char)(unsafe.Pointer(data)), size: C.size_t(len(s))}
}

func str(text C.phrasebook_Text) C.phrasebook_Str {
	return C.phrasebook_Str{data: text.data, size: text.size}
}

// key lends a tag, a gender or a value's name that's only looked up. The library would stop the whole
// call if it weren't UTF-8, so it's then left empty, which none of those can be in a catalog.
func (l *lender) key(s string) C.phrasebook_Text {
	if !utf8.ValidString(s) {
		return C.phrasebook_Text{}
	}
	return l.text(s)
}

func (l *lender) bytes(s string) C.phrasebook_U8List {
	text := l.text(s)
	return C.phrasebook_U8List{data: (*C.uint8_t)(unsafe.Pointer(text.data)), size: text.size}
}

// lendList converts each item, and returns the data and size of a C list.
func lendList[T, U any](l *lender, items []T, convert func(T) U) (*U, C.size_t) {
	if len(items) == 0 {
		return nil, 0
	}
	converted := make([]U, len(items))
	for i, item := range items {
		converted[i] = convert(item)
	}
	l.Pin(&converted[0])
	return &converted[0], C.size_t(len(converted))
}

// member returns one of a C union's members, which cgo only has bytes for.
func member[T, U any](union *U) *T { return (*T)(unsafe.Pointer(union)) }

// goString copies the library's text. An empty text's data needn't be a real address, and Go's
// stack mustn't hold such a thing, so the library's structs are only ever read through pointers.
func goString(text *C.phrasebook_Text) string {
	if text.size == 0 {
		return ""
	}
	return string(unsafe.Slice((*byte)(unsafe.Pointer(text.data)), text.size))
}
