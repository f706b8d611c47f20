# Notes

## Open questions about the spec
- **Which fraction is "relatedness"?** Wright's coefficient divides by a square root when either person's own parents are related, so it isn't always a fraction. The program gives the sum over shared lines without that division (twice the kinship coefficient). The two agree whenever neither person is inbred. The sum can pass 1, as for identical twins born to cousins (17/16). It's then shown as it is, with a remark, and isn't cut down to 100%.
- **May partners come from different generations?** An uncle and a niece can't be level with each other and with their own siblings. The program allows the couple, keeps each in their own generation and bends the line between them.

## Rules that must always hold
1. Nobody can become their own ancestor, by birth, by adoption or by a mix of the two.
2. Generations stay level. A child is always below every parent, twins are always side by side in one generation, and nobody is drawn on top of anybody else.
3. Relatedness is an exact fraction that counts every shared line once, including those created when cousins marry.
4. Adoption is drawn and named as family, but never changes that fraction.
5. Selecting two people lights every line of descent that they share, and no other.
6. Moving people never changes how anybody is related.
7. A trainee's work isn't lost. A refused change alters nothing, and a file that can't be read is left alone.
