code,kind,label,other_names,local_names,dialects
1,group,Indo-European languages,,,
1.1,group,Germanic languages,,,
1.1.1,language,English,Inglés; Anglais; Englisch; 英语; 英文; Английский,,American English; British English; Indian English; Scouse; Geordie
1.1.2,language,Scots,Scottish,Lallans,Doric; Ulster Scots
1.1.3,language,German,Alemán; Allemand,Deutsch; Hochdeutsch,Bavarian; Swabian; Austrian
1.1.4,language,Swiss German,Swiss; Schweizerdeutsch,Schwiizerdütsch,Züritüütsch; Bärndütsch
1.1.5,language,Pennsylvania German,Pennsylvania Dutch,Deitsch,
1.1.6,language,Dutch,Hollands,Nederlands,Flemish; Vlaams
1.1.7,language,Afrikaans,,,Kaaps
1.1.8,language,Yiddish,Jiddisch,ייִדיש,
1.1.9,language,Swedish,,Svenska,Scanian
1.1.10,language,Norwegian,,Norsk,Bokmål; Nynorsk
1.1.11,language,Danish,,Dansk,
1.2,group,Romance languages,,,
1.2.1,language,Spanish,Castilian; Espagnol,Español; Castellano,Mexican Spanish; Rioplatense; Andalusian
1.2.2,language,French,Francés,Français,Québécois; Canadian French; Acadian; Cajun French
1.2.3,language,Portuguese,,Português,Brazilian Portuguese; Brazilian
1.2.4,language,Italian,,Italiano,Tuscan
1.2.5,language,Romanian,Rumanian; Moldovan,Română,
1.2.6,language,Catalan,,Català,Valencian; Mallorquí
1.2.7,language,Romansh,Romansch; Swiss,Rumantsch,Sursilvan
1.2.8,language,Judeo-Spanish,Ladino; Judezmo,Djudeo-espanyol,Haketia
1.2.9,language,Ladin,Ladino,,Gherdëina
1.3,group,Celtic languages,,,
1.3.1,group,Gaelic languages,Goidelic,,
1.3.1.1,language,Irish,Irish Gaelic,Gaeilge,Munster Irish; Ulster Irish
1.3.1.2,language,Scottish Gaelic,Scots Gaelic; Scottish,Gàidhlig,
1.3.1.3,language,Manx,Manx Gaelic,Gaelg,
1.3.2,language,Welsh,,Cymraeg,
1.4,group,Slavic languages,Slavonic,,
1.4.1,language,Russian,,Русский; Russkiy; Русский язык,
1.4.2,language,Ukrainian,,Українська; Ukrainska; Українська мова,
1.4.3,language,Polish,,Polski,
1.4.4,language,Czech,,Čeština; Česky,
1.4.5,language,Slovak,Slovakian,Slovenčina; Slovenský,
1.4.6,language,Slovene,Slovenian,Slovenščina; Slovenski,
1.4.7,language,Serbian,Serbo-Croatian,Српски; Srpski,
1.4.8,language,Croatian,Serbo-Croatian,Hrvatski,
1.4.9,language,Bosnian,Serbo-Croatian,Bosanski,
1.4.10,language,Bulgarian,,Български,
1.5,group,Indo-Aryan languages,Indian,,
1.5.1,language,Hindi,Hindustani,हिन्दी; हिंदी,Khariboli
1.5.2,language,Urdu,Hindustani,اردو,Dakhini
1.5.3,language,Punjabi,Panjabi,ਪੰਜਾਬੀ; پنجابی,Majhi; Doabi
1.5.4,language,Bengali,,বাংলা; Bangla,
1.5.5,language,Sylheti,,Siloti,
1.5.6,language,Gujarati,Gujerati,ગુજરાતી,
1.5.7,language,Marathi,,मराठी,
1.5.8,language,Nepali,Nepalese,नेपाली,
1.5.9,language,Sinhala,Sinhalese,සිංහල,
1.5.10,language,Romani,Romany,Romanes,Kalderash
1.6,group,Iranian languages,,,
1.6.1,group,Persian languages,Farsi,فارسی,
1.6.1.1,language,Iranian Persian,Western Persian; Iranian Farsi,,Tehrani
1.6.1.2,language,Dari,Afghan Persian; Afghan; Afghani,دری,Kabuli; Hazaragi
1.6.1.3,language,Tajik,Tajiki,Тоҷикӣ,
1.6.2,group,Kurdish languages,,Kurdî; کوردی,
1.6.2.1,language,Kurmanji,Northern Kurdish,Kurmancî,Badini
1.6.2.2,language,Sorani,Central Kurdish,سۆرانی,
1.6.3,language,Pashto,Pushto; Pakhto; Afghan; Afghani,پښتو,
1.7,language,Greek,,Ελληνικά; Ellinika,Cypriot Greek
1.8,language,Armenian,,Հայերեն; Hayeren,Western Armenian
1.9,language,Albanian,,Shqip,Gheg; Tosk
1.10,language,Lithuanian,,Lietuvių,
2,group,Sino-Tibetan languages,,,
2.1,group,Chinese languages,Sinitic; Chinois; Chino,中文; Zhongwen,
2.1.1,language,Mandarin,Mandarin Chinese; Standard Chinese,Pǔtōnghuà; 普通话; 國語; Guoyu; Huayu,Sichuanese
2.1.2,language,Cantonese,Yue; Cantonese Chinese,Gwóngdūng wá; 廣東話; 粵語; 粤语; Guangdonghua,Taishanese; Toisan
2.1.3,language,Min Nan,Hokkien; Southern Min,Bân-lâm-gí; 閩南語,Taiwanese; Teochew; Amoy
2.1.4,language,Hakka,Kejia,Hak-kâ-fa; 客家話,
2.1.5,language,Wu,Wu Chinese,Wúyǔ; 吴语,Shanghainese; Wenzhounese
2.2,language,Tibetan,,བོད་སྐད,
2.3,language,Burmese,Myanmar,မြန်မာ,
3,group,Afroasiatic languages,,,
3.1,group,Semitic languages,,,
3.1.1,language,Arabic,Arabe,العربية; عربي; Arabi,Egyptian Arabic; Masri; Levantine Arabic; Lebanese; Darija; Moroccan Arabic
3.1.2,language,Hebrew,,עברית; Ivrit,
3.1.3,language,Amharic,Ethiopian,Amarigna; አማርኛ,
3.1.4,language,Tigrinya,Tigrigna; Ethiopian,ትግርኛ,
3.1.5,language,Maltese,,Malti,
3.2,group,Berber languages,Amazigh,Tamazight; ⵜⴰⵎⴰⵣⵉⵖⵜ,
3.2.1,language,Kabyle,,Taqbaylit,
3.2.2,language,Tashelhit,Shilha; Chleuh,Taclḥit,
3.2.3,language,Tarifit,Riffian,,
3.3,language,Somali,,Af Soomaali; Soomaali,
3.4,language,Oromo,Ethiopian,Afaan Oromoo,
3.5,language,Hausa,,Harshen Hausa,
4,group,Niger-Congo languages,,,
4.1,group,Bantu languages,,,
4.1.1,language,Swahili,,Kiswahili,Kiunguja
4.1.2,language,Zulu,,isiZulu,
4.1.3,language,Xhosa,,isiXhosa,
4.1.4,language,Ndebele of Zimbabwe,Ndebele; Northern Ndebele; Sindebele,isiNdebele,
4.1.5,language,Ndebele of South Africa,Ndebele; Southern Ndebele,isiNdebele,
4.1.6,language,Shona,,chiShona,Karanga; Zezuru
4.1.7,language,Tonga of Zambia,Tonga,Chitonga,
4.1.8,language,Tsonga,,Xitsonga,
4.1.9,language,Kinyarwanda,Rwandan,Ikinyarwanda,
4.1.10,language,Lingala,,,
4.2,language,Yoruba,,Èdè Yorùbá,
4.3,language,Igbo,Ibo,Asụsụ Igbo,
4.4,language,Akan,,,Twi; Fante; Asante
4.5,language,Wolof,Ouolof,,
4.6,language,Fula,Fulani; Peul,Fulfulde; Pulaar,
5,group,Austronesian languages,,,
5.1,group,Philippine languages,,,
5.1.1,language,Tagalog,Filipino; Pilipino,Wikang Tagalog,
5.1.2,language,Cebuano,Visayan,Sinugboanon; Bisaya,
5.1.3,language,Hiligaynon,Visayan,Ilonggo; Bisaya,
5.1.4,language,Ilocano,,Ilokano,
5.2,group,Polynesian languages,,,
5.2.1,language,Māori,,Te Reo Māori; Te Reo,
5.2.2,language,Samoan,,Gagana Sāmoa,
5.2.3,language,Tongan,Tonga,Lea Faka-Tonga,
5.2.4,language,Hawaiian,,ʻŌlelo Hawaiʻi,
5.3,language,Malay,Bahasa; Bahasa Malaysia,Bahasa Melayu; Melayu,
5.4,language,Indonesian,Bahasa,Bahasa Indonesia,
5.5,language,Javanese,,Basa Jawa,
6,group,Dravidian languages,Indian,,
6.1,language,Tamil,,தமிழ்; Tamizh,
6.2,language,Telugu,,తెలుగు,
6.3,language,Malayalam,,മലയാളം,
6.4,language,Kannada,Kanarese,ಕನ್ನಡ,
7,group,Turkic languages,,,
7.1,language,Turkish,,Türkçe,
7.2,language,Azerbaijani,Azeri,Azərbaycanca,
7.3,language,Uzbek,,Oʻzbekcha,
7.4,language,Uyghur,Uighur,ئۇيغۇرچە,
8,group,Indigenous languages of the Americas,Native American; American Indian; Indian,,
8.1,language,Cree,,ᓀᐦᐃᔭᐍᐏᐣ; Nēhiyawēwin,Plains Cree; Swampy Cree
8.2,language,Ojibwe,Ojibwa; Chippewa,Anishinaabemowin,Saulteaux
8.3,language,Inuktitut,,ᐃᓄᒃᑎᑐᑦ,
8.4,language,Navajo,Navaho,Diné bizaad,
8.5,language,Nahuatl,,Nawatlahtolli,
8.6,language,Kʼicheʼ,Quiché,Qatzijobʼal,
8.7,language,Quechua,,Runasimi,Kichwa
8.8,language,Guarani,,Avañeʼẽ,
9,group,Creole languages,Kreyòl; Kriol; Kreol; Crioulo,,
9.1,language,Haitian Creole,Haitian; French Creole,Kreyòl ayisyen,
9.2,language,Antillean Creole,Patois; Patwa; French Creole,Kwéyòl,Saint Lucian Creole
9.3,language,Mauritian Creole,French Creole,Kreol morisien; Morisyen,
9.4,language,Jamaican Creole,Jamaican; Jamaican Patois; Patois,Patwa,
9.5,language,Cape Verdean Creole,Cape Verdean,Kabuverdianu; Kriolu,
9.6,language,Nigerian Pidgin,Pidgin; Pidgin English,Naijá,
9.7,language,Tok Pisin,Pidgin; Pidgin English,,
10,group,Sign languages,Signing,,
10.1,language,American Sign Language,ASL,,Black American Sign Language
10.2,language,British Sign Language,BSL,,
10.3,language,Irish Sign Language,ISL,,
10.4,language,Indian Sign Language,ISL,,
10.5,language,French Sign Language,LSF,Langue des signes française,
10.6,language,Auslan,Australian Sign Language,,
11,group,Languages of other families,,,
11.1,language,Japanese,,日本語; Nihongo,Kansai-ben
11.2,language,Korean,,한국어; Hangugeo; 조선말,
11.3,language,Vietnamese,Viet,Tiếng Việt,
11.4,language,Khmer,Cambodian,ខ្មែរ,
11.5,language,Thai,,ไทย; ภาษาไทย,
11.6,language,Hmong,,Hmoob,
11.7,language,Georgian,,ქართული; Kartuli,
11.8,language,Hungarian,,Magyar,
11.9,language,Finnish,,Suomi,
11.10,language,Basque,,Euskara,
