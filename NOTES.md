# Notes

## Open questions about the spec
- **How far does "two files never receive the same path" reach?** Here it covers all of one client's deliveries, so they can be unpacked into one place. A second `newsletter.docx` is held until the translator names it or deletes the older folder. Different clients may have equal paths.
- **Is an example only two paths?** Here it also has its two languages and its date, since without them a code or a date can't be told from fixed text.
- **How short is a "short" recipe?** Its pieces are whole words, folders, codes and parts of dates, and their number isn't capped. A cap could drop the right recipe and leave a wrong one unopposed.
- **Which date goes in a name?** The folder's `date`, and not the day of delivery, so a path that the translator has looked over doesn't change at midnight.

## Rules that must always hold
1. A recipe that's learned for my client reproduces every one of their active examples exactly.
2. If the surviving recipes give different paths for a file, I'm asked before it's delivered.
3. No two files that are delivered to a client have the same path.
4. One client's examples never affect another's paths, and no client sees another's files.
5. A delivery is complete: it has every source file in every language that was asked for, and it doesn't change afterward.
6. No path leads out of the delivery folder.

## Other rules
