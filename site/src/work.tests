expect tidy_all([" มะ\u{200B}ลิ ", "", "มะลิ", "\u{2060}", "Mali"]) == ["มะลิ", "Mali"]
