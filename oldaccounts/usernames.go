// Package oldaccounts is the identity team's older account module. It proposes usernames, and
// opens, suspends and deletes accounts as staff notices arrive.
package oldaccounts

import (
	"strconv"
	"strings"
)

const maxStemLength = 8

var plainSpellings = map[string]string{
	"a": "àáâãäåāăą", "c": "çćč", "d": "ďđð", "e": "èéêëēėęě", "g": "ğ", "i": "ìíîïīı",
	"l": "łľ", "n": "ñńň", "o": "òóôõöøōő", "r": "ř", "s": "śşșš", "t": "ťț",
	"u": "ùúûüūůű", "y": "ýÿ", "z": "źżž", "ae": "æ", "oe": "œ", "ss": "ß", "th": "þ",
}

// ProposeUsername returns the name to try after the given number have been refused. For Jo Smith
// the names are jsmith, jsmith2, jsmith3 and so on.
func ProposeUsername(fullName string, refused int) string {
	return numbered(stem(fullName), refused)
}

func numbered(first string, refused int) string {
	if refused == 0 {
		return first
	}
	return first + strconv.Itoa(refused+1)
}

// stem is the first initial and the last word. A name with no Latin letters gets "user".
func stem(fullName string) string {
	var words []string
	for _, word := range strings.Fields(fullName) {
		if letters := plainLetters(word); letters != "" {
			words = append(words, letters)
		}
	}
	if len(words) == 0 {
		return "user"
	}

	name := words[len(words)-1]
	if len(words) > 1 {
		name = words[0][:1] + name
	}
	return name[:min(len(name), maxStemLength)]
}

// plainLetters spells a word with the letters a to z, and drops whatever it can't spell.
func plainLetters(word string) string {
	var letters strings.Builder
	for _, letter := range strings.ToLower(word) {
		if 'a' <= letter && letter <= 'z' {
			letters.WriteRune(letter)
			continue
		}
		for plain, accented := range plainSpellings {
			if strings.ContainsRune(accented, letter) {
				letters.WriteString(plain)
			}
		}
	}
	return letters.String()
}
