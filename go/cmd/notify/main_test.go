package main

func Example() {
	main()
	// Output:
	// For the translator: message "walk_finished", language "zorvan", line 1, column 21: The choice by "distance" has no wording for "part". Add part {…}, for numbers such as 0.1, 0.2, 0.3 and 0.4.
	//
	// To a reader of en:
	// [en] Ann added a photo to her album.
	// [en] Oru added 3 photos to their album.
	// [en] {count} added 1,234,561 photos to their album.
	// [en] You walked 1 mile.
	// [en] You walked 1,234.6 miles.
	// [en] Ann likes your photo.
	// [en] Ann and Bea like your photo.
	// [en] Ann, Bea and 1,234 others like your photo.
	// [en] You have 82 new photos.
	// [en] You have 99+ new photos.
	//
	// To a reader of zorvan:
	// [zorvan] Ann sela 1 pik.
	// [zorvan] Oru selumri 3 pika.
	// [zorvan] {count} sel 12'34'561 pik.
	// [en] You walked 1 mile.
	// [en] You walked 1,234.6 miles.
	// [zorvan] Ann mira tu pik.
	// [zorvan] Ann u Bea mirari tu pik.
	// [zorvan] Ann; Bea ut 1'234 drenov mirri tu pik.
	// [zorvan] Tu hav 82 nov pika.
	// [zorvan] Tu hav 99+ nov pikov.
}
