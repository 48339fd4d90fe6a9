// The Go side of old_module.stet. It only converts values to and from those of oldaccounts.
package main

import "joiners/oldaccounts"

func ProposeUsername(fullName string, refused Int) string {
	return oldaccounts.ProposeUsername(fullName, int(refused))
}
