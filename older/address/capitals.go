package address

// capitalSpellings has the capitals that Go's unicode package doesn't give, as pairs for a
// strings.Replacer. It's for text that's already in lower case.
var capitalSpellings = []string{
	// The capital of each of these letters is several characters, as Unicode's SpecialCasing.txt
	// says. After each letter come those characters, in lower case.

	// Latin
	"ß", "ss", "ŉ", "ʼn", "ǰ", "j\u030c", "ẖ", "h\u0331", "ẗ", "t\u0308", "ẘ", "w\u030a",
	"ẙ", "y\u030a", "ẚ", "aʾ", "ﬀ", "ff", "ﬁ", "fi", "ﬂ", "fl", "ﬃ", "ffi", "ﬄ", "ffl",
	"ﬅ", "st", "ﬆ", "st",

	// Armenian
	"և", "եւ", "ﬓ", "մն", "ﬔ", "մե", "ﬕ", "մի", "ﬖ", "վն", "ﬗ", "մխ",

	// Greek
	"ΐ", "ι\u0308\u0301", "ΰ", "υ\u0308\u0301", "ὐ", "υ\u0313", "ὒ", "υ\u0313\u0300",
	"ὔ", "υ\u0313\u0301", "ὖ", "υ\u0313\u0342", "ᾀ", "ἀι", "ᾁ", "ἁι", "ᾂ", "ἂι", "ᾃ", "ἃι",
	"ᾄ", "ἄι", "ᾅ", "ἅι", "ᾆ", "ἆι", "ᾇ", "ἇι", "ᾐ", "ἠι", "ᾑ", "ἡι", "ᾒ", "ἢι", "ᾓ", "ἣι",
	"ᾔ", "ἤι", "ᾕ", "ἥι", "ᾖ", "ἦι", "ᾗ", "ἧι", "ᾠ", "ὠι", "ᾡ", "ὡι", "ᾢ", "ὢι", "ᾣ", "ὣι",
	"ᾤ", "ὤι", "ᾥ", "ὥι", "ᾦ", "ὦι", "ᾧ", "ὧι", "ᾲ", "ὰι", "ᾳ", "αι", "ᾴ", "άι",
	"ᾶ", "α\u0342", "ᾷ", "α\u0342ι", "ῂ", "ὴι", "ῃ", "ηι", "ῄ", "ήι", "ῆ", "η\u0342",
	"ῇ", "η\u0342ι", "ῒ", "ι\u0308\u0300", "\u1fd3", "ι\u0308\u0301", "ῖ", "ι\u0342",
	"ῗ", "ι\u0308\u0342", "ῢ", "υ\u0308\u0300", "\u1fe3", "υ\u0308\u0301", "ῤ", "ρ\u0313",
	"ῦ", "υ\u0342", "ῧ", "υ\u0308\u0342", "ῲ", "ὼι", "ῳ", "ωι", "ῴ", "ώι", "ῶ", "ω\u0342",
	"ῷ", "ω\u0342ι",

	// Unicode 16 and 17 gave these capitals to old letters. A Go whose tables are older would take
	// them for punctuation. After each comes its small letter.
	"\ua7cb", "ɤ", "\ua7dc", "ƛ", "\ua7d2", "\ua7d3", "\ua7d4", "\ua7d5",
}
