// How wide Latin, Greek and Cyrillic text really is. The widths are hundredths of an em, as a
// browser measures them in Liberation Sans, which is made to match Arial.

const regular: List<(Int, Text)> = [
  (19, "'"),
  (22, "ijlįĵĺļłſΐίιϊіј"),
  (26, "|¦"),
  (28, " !,./:;I[\\]ft·ÌÍÎÏìíîïĨĩĪīĬĭĮİıţŧΙΪІЇї"),
  (29, "ľ"),
  (33, "()-`r\{\}¡¨²³´¸¹ŀŕŗř"),
  (35, "\""),
  (36, "гѓ"),
  (37, "ªº"),
  (38, "ťΊ"),
  (39, "*"),
  (40, "°τ"),
  (44, "ĳζкќ"),
  (45, "έεξ"),
  (46, "зт"),
  (47, "^"),
  (48, "ς"),
  (50, "JcksvxyzçýÿćĉċčĴķĸśŝşšŷźżžγκλνЈсухѕў"),
  (51, "эє"),
  (52, "χчь"),
  (53, "в"),
  (54, "¶ЃГпя"),
  (55, "¯±÷Γΰυϋύнџ"),
  (56, "#$0123456789?L_abdeghnopqu¢£¤¥§«»àáâãäåèéêëðñòóôõöùúûüþāăąđēĕėęěĝğġģĥħ"),
  (56, "ĹĻĽĿŁńņňŋōŏőũūŭůűųήδηθοόаеийорѐёђћѝ–"),
  (57, "ρбц"),
  (58, "+<=>~¬µ×άαβμЌКдл"),
  (60, "ŉЗ"),
  (61, "FTZ¿ßøďŢŤŦŹŻŽΖΤТ"),
  (62, "Σσ"),
  (63, "ъ"),
  (64, "ЎУ"),
  (65, "Ξφ"),
  (66, "БЛЬ"),
  (67, "&ABEKPSVXYÀÁÂÃÄÅÈÉÊËÝÞĀĂĄĒĔĖĘĚĶŚŜŞŠŶŸΆΑΒΔΕΚΛΡΥΧΫЀЁЅАВЕРХЧж"),
  (68, "Д"),
  (69, "πм"),
  (71, "ψ"),
  (72, "CDHNRUwÇÐÑÙÚÛÜĆĈĊČĎĐĤĦŃŅŇŊŔŖŘŨŪŬŮŰŲŵΗΝΠЄЍЏИЙНПСЭЯы"),
  (73, "Ĳ"),
  (74, "©®Ц"),
  (75, "ΏΩю"),
  (76, "Ф"),
  (77, "Ό"),
  (78, "GOQÒÓÔÕÖØĜĞĠĢŌŎŐΈΘΟωώО"),
  (79, "Ъ"),
  (80, "Φш"),
  (81, "њ"),
  (82, "фщ"),
  (83, "Mm¼½¾ΜМ"),
  (84, "ΉΨ"),
  (85, "Ћ"),
  (86, "ΎЂ"),
  (89, "%æЫ"),
  (91, "љ"),
  (92, "ЖШ"),
  (94, "WœŴЩ"),
  (100, "ÆŒ—…™"),
  (101, "ЊЮ"),
  (102, "@"),
  (106, "Љ"),
  (107, "№"),
]

const bold: List<(Int, Text)> = [
  (24, "'"),
  (28, " ,./I\\ijl|¦·ÌÍÎÏìíîïĨĩĪīĬĭĮįİıĵĺļłſΐΙΪίιϊІЇіїј"),
  (33, "!()-:;[]`ft¡¨²³´¸¹ţŧ"),
  (37, "ªº"),
  (39, "*r\{\}ľŕŗř"),
  (40, "°"),
  (42, "гѓ"),
  (45, "έξτ"),
  (46, "ζ"),
  (47, "\"Ίε"),
  (48, "ŀť"),
  (49, "т"),
  (50, "zźżžзкќ"),
  (52, "ς"),
  (54, "θ"),
  (55, "¯±÷эє"),
  (56, "#$0123456789J_aceksvxy¢£¤¥§«¶»àáâãäåçèéêëýÿāăąćĉċčēĕėęěĳĴķĸśŝşšŷγκλνЈа"),
  (56, "есухѐёѕў–"),
  (57, "ЃГ"),
  (58, "+<=>^~¬µ×ΰυχϋύчя"),
  (60, "ΓΣнпџ"),
  (61, "?FLTZbdghnopqu¿ßðñòóôõöøùúûüþđĝğġģĥħĹĻĽĿŁńņňŋōŏőŢŤŦũūŭůűųŹŻŽΖΤάήαβδημο"),
  (61, "όЌКТвийорцьђћѝ"),
  (62, "ρЎУб"),
  (63, "Зд"),
  (64, "Ξл"),
  (67, "EPSVXYÈÉÊËÝÞĒĔĖĘĚŚŜŞŠŶŸΕΛΡΥΧΫЀЁЅЕРХ"),
  (68, "σ"),
  (70, "ЛЧ"),
  (71, "ŉЄДЭж"),
  (72, "&ABCDHKNRUÀÁÂÃÄÅÇÐÑÙÚÛÜĀĂĄĆĈĊČĎďĐĤĦĶŃŅŇŊŔŖŘŨŪŬŮŰŲΆΑΒΔΗΚΝΠφЍЏАБВИЙНПСЬЯ"),
  (73, "Цъ"),
  (74, "©®м"),
  (75, "ψ"),
  (77, "π"),
  (78, "GOQwÒÓÔÕÖØĜĞĠĢĲŌŎŐŵΘΟО"),
  (80, "Ω"),
  (81, "Ψ"),
  (82, "ΌΦ"),
  (83, "M¼½¾ΜМш"),
  (84, "Ώωώщ"),
  (85, "ΈФыю"),
  (87, "Ъ"),
  (88, "Ћф"),
  (89, "%mæЂ"),
  (90, "Ж"),
  (91, "Ήњ"),
  (93, "Ύ"),
  (94, "WœŴ"),
  (97, "љ"),
  (98, "@Ы"),
  (100, "ÆŒШ—…™"),
  (102, "Щ"),
  (103, "Ю"),
  (106, "Њ"),
  (109, "Љ"),
  (111, "№"),
]

pub fn characters() -> List<Char> { regular.flat_map(((_, chars)) => chars.char_list()) }

pub fn width(text: Str, font_size: Int, is_bold: Bool = false) -> Int {
  (text.char_list().sum(char => percent_of_em(char, is_bold)) * font_size).ceil_div(100)
}

fn percent_of_em(char: Char, is_bold: Bool) -> Int {
  for (percent, chars) in if is_bold { bold } else { regular } {
    if chars.contains("{char}") { return percent }
  }

  panic("'{char}' hasn't been measured")
}
