# A small sample, to show the format. It isn't a full account of Malayalam.

[same]
# Chillus, as one character and as older keyboards type them
ൺ = ണ്{ZWJ}
ൻ = ന്{ZWJ}
ർ = ര്{ZWJ}
ൽ = ല്{ZWJ}
ൾ = ള്{ZWJ}
ൿ = ക്{ZWJ}
ന്റ = ൻ്റ = ൻറ
# Vowel signs that can be typed in two parts
{0D4A} = {0D46}{0D3E}           # കൊ
{0D4B} = {0D47}{0D3E}           # കോ
{0D4C} = {0D46}{0D57} = {0D57}  # കൌ and കൗ
# This only changes how letters are drawn.
{ZWNJ} = -

[class am-noun]
+ -                : singular
ം > ത്ത + ിൽ        : locative
ം > ത്ത + ിന്റെ      : genitive
ം > ങ്ങ + ൾ then case : plural
ം > വ + ും          : and

[class an-noun]
+ -                : singular
+ റെ               : genitive
ൻ > ന + െ          : accusative
ൻ > ന + ോട്        : sociative

[class vowel-noun]
+ -                : singular
+ കൾ then case     : plural
- > യ + ുടെ         : genitive
- > യ + ോട്        : sociative

# A plural is passed on to these. Only a line without "then" finishes a word.
[class case]
+ -
ൾ > ള + ിൽ then clitic : locative
ൾ > ള + ുടെ         : genitive

[class clitic]
+ -
ൽ > ല + ും          : and

# A verb's stem isn't a word by itself, so there is no "+ -" here.
[class verb]
് > - + ുക          : infinitive
് > - + ുന്നു        : present
് > - + ി           : past
് > - + ും          : future

[stems am-noun]
മരം പുസ്തകം പാഠം കേരളം

[stems an-noun]
മകൻ അവൻ

[stems vowel-noun]
കുട്ടി ആന കോഴി

[stems verb]
ഓട് ചാട് പാട്

[words]
ഒരു ഈ ആ ഞാൻ എന്റെ നിന്ന് സൗമ്യ
