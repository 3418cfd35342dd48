P5
256 64
255
KAJDLQLHDLJSLRMOMHDHIKJBODTNKJ?HFBNNQISHORIMOLMJFHSKGMOGMFGKDILSIOSKLUVOWSVUUY[VXT]PRXWOVUNRWOIQLOOOOKDLKKQDPNLNMLILCJKQFPMNJBNHIIPNMHQPRQJDJLOJMCMKGEPLMRRXSTWX_ZPVVNRQNQTQPMPXWPVUORWPVQMPMSRPTQOKEPQLOMMPPTNNPQHLORPRUUWMSPS[[JSQTTXOMDLFIBHEDJKCEHKJNGLNHIKJKLKLKKMGKSLJKKKKKGLNNOHNMIHGMEPSJHJHMOGNLJGHOQMLPRNMOGOJHSMLHKEHOIOTPIQSOUXQ][\]TVRVQS^OLLSMNIJMRHIJPGFOLLNHENMQJPOLGMLLJOIJMJNOKMPNTJTORRPNHJGHHIFMNFGKPXMZUSX^ZWYYVUVSTQRFMNLRMUUUMSWTQMOLMPLQMFSLPIJRPJHNSPTYHVPMLOLRKSNQYNTQSRTY\VLXNKLIKMFMLKGMNNKIENKVMLKJGFJIPMHIPFQOPHCGGMLAIDOHJIOMOONHCIPNOLFJJJNIEFFIKGKQLGCLNKNEGGKHNPFGKPJXTWS][ZWW]UTTSGZULROOIGEINGHIMKKGJICKTFQKNCJJHEHLKOGLQJGCIFMKHILHINQJHEILGEJKIMQJPWVTRVOW\VWYTTQXWPMNLURRTTNRQPMQROPRENJKLOLJKJOEKSKSMMPOSMMMEPUPPPMJSWV^UTVQOSRRLFGKJIFIFRELRHLXFOLOHNINDRLPNLGH?LNJFDJMLGMGJLIBOJHOFKCJIJIFOHNKLJEKJEJKEHINMJGPFQNKJOMQLLMUIJPTVMUWXZW]TZQ[TQSNNSQPLKMJOFMIIMNLLHJVJNUQFNBSMDQHPMOMPHINPOKFKLQFMKINMHHEIHOH@IJMMMPQSWS\X^QWOPTEOQSMNLPSQQPMSW[PTMROSOLFMQOLIRNLJMTTGMLRGVKSLRHSQPJPIPRQRWVNW\UQMCLLJKDIJGMOJNSPSKQMOGPNKKGSGHJOPSMHMIJIKIKNLHSMNJRKFKNMDFMHOMKJHHLNLGAINFMEJFKJNDIEEJKJDDJSMPONURPVXXQVQUTYXWRNVNOKNHFJKODIHHRKIUFITGJILKMLAEKJIKLGMIHIJOGQPSVHPNHLPKMNCDEHJTLLDMMWWRWUTTSWSLRSTJMLJMQPOOPOQSRPIKIILHMMFOSJHOMPLKUOMLRPQWKUINQOWURMTOMKQZQVVNRUMJKJIJJSHEQNNMHONRNPGFQGNIHRJMPNGHOJHJJHCPJLFDNMRKGDMOKHHKKMKHNIIFKOHJMHPRMTIHGNEIFJKMCFKFHJMMTMOVWVPYVTOPRLTXMQQNLNLDFIKHMXJKFLHILJEQOTILGGOEPMGIQKHJJNMNMNIHPJHIOGUCIJG>LIKNCLJLILMPOSVYNRZQUVHDOMMWLJJWURUVQHEPFOPVLHIRBINMMLVMKLTRIPMMMTQQMPXMQLSSQUSVTSWVOUCJJHKLMFJFPMRKHZOUOHIQIPNOFFJLPNNM>KMINJILOIMDILIDIKHLATGLHIGGDKKLJHMFOMIHGHNGHGHJHDKHPJNLOIQNNOQSRTVUQMQSNSLSMPHGRHKOFGJIONLMRMKKMIPJPNOTFGGJMOOOMSOFLOKQMPLNRRQMHIKMIGLI?JSMKJPPJIQMWQUVSPOSQRUQOKQPOSSOQQNRMKMMMMLKIJOONJLPOMPLFMJPJSTSQMPNQNNJKKNRXIRPSTQPUSTMOOMENIIRITMNOQSOPNPJLJFHKOQPSNKKSJJITHMFNHCMO?JMLFLJN?SGHDKLEKDGPPIHCJNGMPCGHMIHOOLOMJRRHHLPKQQRWNRQOUUOIRRRFKFJJIGHDCLDGJOUPIMLJRNWULFMURSPHMNMDOJLOLMKRMIMFSJKNLLIG@JKBHCGHAILOONSIORPUQKUSUYPLMLPMTRMSMINRSPLJQGJVPRLSRIINMPPNJUUOQJLOLQULGJPGFPNQSUPRURUNLKJKGTMCFMGQQUSOPJYNLTMSKLCCJLLKIILNJJGILENINKUHFMIENPJQMLGLJSJNDMMIPJHIGQLJCMOOJKKKDIGNKPJRELQKIPORWKKFOMLNKKIMCHIILCLEFHROEPENUJJHPIKNJIPKPEOINQLFMQKQENJHIJFJLNKKUIJ?MJMDEJKAKAQDJHJUOSOOWPLUPRUQOMVPRKESUPILIYMKLQHKNLMNGLOLMOKLKONTNRLPGFGDOFQGGOWKNOLVDSQNSJIQFSLNE<MJVLSPKMOOSQKKJIRMIGJPWKNIHIIIKIGGGKIHOMHLFINIJBHDJFMMLFGLKKEJPFFKKOFINHMJIFMGKOIJJNIKGRRQHOHPMUGNGJPIGMCHKHKDORKLKIMMLHHMKPMKMTMSHRKPKPLKELJNEFIRJLOPKGNEEFMBGDJEGJDMKGIIGDKNMMLKUUVQTPYRXNQMUNOPQMOLFILFMNMIJPEJHMFPMRCKRKOPIGKRNJOIJLIAHDHIQNNNTPPNOMPQKIOLSKOPMJOOKPOIUPPKQJFJJOIRJTHINFIMODNHKDPKEIGINOPNFNEIEENLMIGLINKMNJJGHJHEOJJHHEJKPNLHHNOMRKJOOUOOFHIEGEGD?IFKBIHAGJLOMLJKMKJNOHOKNWQONMMSPHKONNNNOJMJROLEGFHMIHPDF>FNF@KNHJCCKKJKPJQNPRUQPVSROQYOPMTJOPPMJOLLFJLMNGVNMLJQFKJKIKJQMSQJNIJJQNIIEJELROKQHMLHKJJPLHITFJOJKFRKMQOQNIPQUJGJMNOILPRHSPQJIJLJMILQHEQJIHELELJMHJKMJNEFGAJNPLILGMKHHFKPLGFHFIGKLQNJIVPLHJMJIIIHHIEH?GCJFBKJLNEHXKBOLKGHTINPQMKXVUNSRVYOMSGQNSJNHGKPLMDKDPAPJHILHFNMNEGGGHNGMONLVRTRWYJT[PTNSL[BGRRNGAPJFLGNNFNLOLKSIFIKLNGHPLRBSIHKGHDFCFHKJCDGJONJRRJXGHJQOPFOSUULPQJOQMQMMOLTNOEMODNNOHQGEIGM@LKHMKJGMPIEGJMIHMHIHMCB@IPMIJSQKOKDHGLMRINNPHONKBJMIQJKKIMERGDKGDBBCD@IA>F?CJLHJLMKGNMIIMNHPQPVQPTONNSOSJRJFHOLEJOHKMMNKKHEEMBDNNJJDKNIDDEQGTNKRTKTZWYSONTPTNZIKLMMHLKPKKPQTKPOKJLOPOJVQJITSDLRNBMLIHLICGDFMNRKFMNPDRFMFHKKIRMPMNLSKPXIOMNFJRPSIIELHOEMKELOLLIIKRCEEFKIIFIKFJMHIHKJDELMKIECHKHKAITKIELKMNKHIKQMJHQMKIOOIMC?CEFADFGIIHHGHFFIHPJHGGMMDJGDNMMOMRR\UXWWONOPQQKMJIIOSHIMNJSKPJJLPOILCLMIMGHFMITHSSMQSORSOORUSTXTWPNONJKNJFNJKOJRGNIINHKLGONKNJRNPPPMQJGKKDBFDJBGKMPLKLGJKQJIMIKKKPMMPKQJMKPEPQMLHLMKMGMKJHJIHOJHGRMILHIJOKDHCHFLGHMGFNF@D@NFJHIKJLCIOIHIFQICIDKKJLKPHQVPNNNJLEHLJLEDKLEFBBEEIF=LLIJMHLLHCOLLDPMXHYORTRUPRVQWPJQGKNKOGGQJMOMJNEEFPHNNPQIJNOJNKLQGLLJKTSXJ[XUOURQQRTSNNHMXKIUKKPNLJMQRLNNQLKQQOTLOPNGSJDD>LCADJBIQKHHKMJNMEJCLFHJKNKHEM@HQGSNMPLLLQFRQIK@FVRLGKLGMMGNLIOHHIKFILLFMJJQFBIFALQSHFIKFJLGJENJNMGGKFKKCKJHLQOPMYLQHOKJNIGMEGLHJCLICMGLGDJHKCHGJKHGMHKOMMUTNOWVQJNSOIHIRLJOMENRLHNNGFLJIKQVSRONGOOKHLKNNQTQQOMGJVVSONSPQQKNKNDEKOJNORSMIMTOGNJFKLLRLQQLJNDKLMMIIGIGKFH=GKGHJFJMDGN@CIJIEBIKKPLJJKJKHIINONHHPKNINMHOFNKJJGGGGPKGGKBIMBOEJCEKLHGMKNIHFLFJDHQJJGMIJNCPNKDGMRJEJKHFHFJNOLTLDEHCDIBFDKGBGFHKHFEDFFJCIHFKNLHQNMRRSTQQNWPGPFMQILIMSSNOLNLNHPGPMOKQPJNLPYRPUMPIPOKSLNUPQPP[PRXRPZJW[NMLIKSHONHKGKGKLNJNKPPPOFJQMHJGCNHCFLFAEHHECFHJLJFKDJAGD@ANIOINPQMSNMKNRDQNORPINQNKLLGMHMBJNBHMJIIKLODDCGKGLNMJFHLBGINGLJJKGLMDOLKOLFKKRJKGGBGMJLNJIIMRQJFINOMMBEEAAAH@KAJG<JJJHHCEDKOKINLPKQQQVVSVVJLVQIRMPKJHMPJPKHFCKMSGQIJIMRMLMMSOQQOTJOIJLNOKJNOOOPMKKLEMTQTMSOGRONMTINKGNLGNLITRQNMINVFJGG@FMHA?LAAKHJMRFEKFBMLGJOAFFHHNILGORRHPJCMFQLLJJIKMCFDJMLRFEMKQIOHDMIKIBENJIKNGIJGKEMHJKMKIPIFIMCFHCNCLHLJJJRLKIKVKNLOLMMMQSHFEFDIMGEKLDFFJAFIE?JFGRFJFGKVGEMSRHSSTJYIHUILOBKKLLMLGKNCIPGLMKGAPSMXQSTPGQLLRSMOPLKHKIOHPKLJTQNRJMNQJNPNQJSOPJJSGMRQQVTOSQISRQLRMJJBJNFLJDECDCGNLHERKLHBHCDGJ@FDCMIHAHMNXDPKMLNHIKPLFMOKMLNQIBMGKKQQLNMEOEREDFNHKMGHIMCJKDHEIDHKJGKFOLGJSNLREKKJQOLNKIONUMHOJMGLL@EEGM@KKJG@A@GLIGEOGFKIKGLEQPPRTSQVNOOTLPNNTGGNHOSIIMNMMMMGLSMWTSPUWROWWNMOTGNMMHKELMMKIOPKOMQQHKOLFVQVRQGKSMMRLSQJOONRTPJODDHKDHPHHJCICHHENGLFUOEDLIH?GBC?HGBBHJFFLKMRFIKLGGOOLJKMLMLLHLHNJNPLJIJLQMILJNQD@IIGOHAKIHIEHOJJGBQGHH>HGHJBIIKRGNRFMNMLMNSQKPLJLKKOEGFVLFCCCJKIJBJHAD>CEHCKNQOMSRSQWPRXPYSMSMNKJIFWIMJSMNJMDHIGKOKTQRLKVOQWPQMPQOQKILJPNDRELLLNIOIPQOMNLVPRHTSLTNOJTPQNQLENTXQMLJIJLFJKMFHAJFKHELIJQJOIDHEJ><DGHHCEEPHDKMFEFOORKOLJHKOLHISKJMIDGBJNIKGFFJGKLHLNJHEILJM=IHGFNIKIQPELJGLFECJFFCGHNGOBKOILPKKLLLEJRIFKOGHIHMHEGKIHFQCFHCBGFIGGBKHOJJNQVURRPPUVTRLKLJMONPAQGILCIFMTNOMPZMPPOTTRRPPWSNTHJENNGJLOGIOFOHRPQVMVUNMFIJUQHIENOQSLPONLQLJLQLHFCJDFIKHMOPOKPINKKDKHJIGDDFCFEGFADSHFPRKROSPJNMMETGFMEJOIPIKLLMNMQGKNMIGJBGFLLIDFDKAJJENBKEIGKCEGEMIJHILMMMLIHFKLNHIFGIJRQKSTNOGGPDGHNMKJMGCJGH>ICEIGGHJJOKQMCPHWRQTZSQNMKPGNIHDKMIJIKLMILPIQVMONSWQPYVPYPLJUGMFOJFOOPQINKLORONLLLMKPVIHFNOKNMJSQKNJORPIROLKNGJLBGJNDHMLGNKJININPGKMKOHHDIOGADMKH<BENOIHMSLIQPLJLMPNHOFNCLEROJILKFSJL@NONCDDFELILIRKIJMMIILDNKLHEKNH@CJJMMDFLIKJMFMMELJEJEFNHIJNONJDIJCBGGCOFCBGEBEHJEEFMKLHPQUQOOUORQNPQMODMOQQLMGJDMKQJIFPKINMKQNNTQMKWKYSLOQONIHNMHGMIGENJEOQOLMRMQLQOOPPMHKIEHMLIGKKOONSGKHIMRIGHTFKKIKNSPPIIQMEILTGFMLGANKDRNIMMFNLJPILMOHPLGLGIKJNQKJILGHGJENKEMGPJICFFKLGCKIFIDJAMIHGEHQJUNRDJMKLOKCINNILKNUILAKGLGHMNLKGNDLDKEOHI@DJFFE@FNDBDEINKHNKMNPQVT[VPTQXNJUQMMSPGMMOHHOEFPDHHNWMEHLHMLUOSSSJOQQNIMGIMDDLHICHKOFAKJLKJNJSIFXMOONFGMILNPUVTPPQLMF@QGOIHDLNPPSRQIMWOMPNQOLJLMMJLFNKMEMNCNIRMFNGISDGSMFKAHMONHMJCGHLKFJCKJNJLKEIILHJIKLOICHNFGPBHEJEJIN@QGKFLFKDJKHGONJNJQLMBIGKJSBKITHHIMJCICAHGMHDOE@FBHEDPJJORSSPPTOSO[RTU[OHILVHIHNLHMKFEKLHFFQBGJMOLQZMONUSKJRKKJGPKRPND@DOGGIIJMHIQNOJJJPMULNHLKQMKQNLOKGPQQJFIPGDIDHNLSJGTOKNRLKKRKPMTPNOJPMEINKLENMJEPMJIJHMIDLJJJKJIPLDEJOFFTJJJGMJIKHPKFJ@KLIPLLLRFMIKGJ?CJJFKGNLIOPNPHOIHEMGOMHJGLJLMPFDHNMMNJLGKILOCGJLBDDCDKPCJIGPNRRLURZQWWQUVSKNMHMJMOOIIMLMMPJIEDFGGGJHPMNUTPNJFRIQMFINNEGFLCGFLGOKQOMQJKMIUUKLJTPOGKONTPJKIRPNPKIDMRQONJLNPGPKIOJKMTNNOOOUIUZVLOIOPLODAMLGIFDOCKGGMDMIJOIGKLNGLLJKJONDHKDIFJGIIHLLADPPKMJHOMEJLOHRJJGPKFJKMHBKLHHPKMLMKNLHLMKEDMIOIHQCOIHLMCIJJ@CAADGDDH@KKHRSMQRKQTNZ]OSRYMNSOXOFIPQHLLEFHFD=EDBJHIDDKMLUQQSPVOSPPIPHKHFLDILGLHNDJIJJNQKPGJLILPNQLFNKNGTPTMNDDMMAEKNJRMNJHNQIQUNUOPLSQIXQPPZOKSJYNQLPRHMGIFQJRMKJIKKJLOFOILJJFHGIDIJCLIIE?G@M?HGJMGOBFJHGLEHNJFIFJKIJNJGJLMILRMKGDQHJHPNKFILDFMMIVJIJPNMJFJJJGF>DAKFDFKJGJQIEQNVJSVTSYPWTUVLQQLMOPHLRRFJJ@HCKIJGCEKLJKQJRORRYKRNLNNLPLIMJHBCFJOJFHOIMOLRLJRLGHMPGGJISMMFOIOLIGHIILOMIOJOKLOSUOLUSNRUURROHNPYRRLRMPJQIOTPNKHHJDHJHFRLLKOEFLOLKMJPKJPOI?HKDILNIOLQILHHRKJOMGBLNGGJHEOJJNKGLFTKJKHJLMGAINUMN@DGJGNFGOTMLRNEEGLPMIFKRDDIHG?AGGLEJKGMPUVRTZQWWNTMSOMNMNPQDKN<KJMGIJCEDKJAFOOKIQNMUTVJOPHMGRHJHHHKAEC>DF>KAGPHOTLQMHJOEQGIQGKFJLNWFKMHMMCJRIKUNPOHMLPQONTZYKVTUTSNTNTLYMSJHTOKNIPDGGJFFJRPQOHMGPOGFGIGGKIDEJLILHJHMHNAIEKIMDGJLMKIJHKHCNFIHKEQLGLEHNNMNSGMJHGFKDHIESIMLGQLNKJKNOPGHODECGKJHHDEGKIIKIBINRSTTRXUTIMSUNOSMDMTLLNNMFH<FJHGEBROOOLSSJOMRNWROMJKNLFJNED?GCDFJKGCOM@LFLLINKJHKHPTIEMJNKLJHOLIPNHLJNJPISTSWGTNLRMTWPRTXV^ZVONPZYSLSPLMTGPRQFJHKFLLUGRMKIPIIMKLHNMMIEJLOHOHCJJHEJKGPDHEIFMJAIHRJJGGMDKKCLIIIQMFHGALJFLGDJINGFBILKQOHMSKMANONLMNEMGAGJLGIHHNPNOKFPSNRPTPNVOSTLROKPFPINPMKKGICGHBGGDGL@RUOPSRSTMWPOGMGLGKKKFBHF?D@AHBBICEINKELLLKJGLOGLKKKFEMLIULQENNROKQORLJHUMPNTQOYUTU_S\[TSGVQNYLOUKKMEFSQNOIJNOMDOIRJMOGIGEIIQFFHIIGJJDKBNLDJLMEKKFHHKFLFNNPJMOKCGKKQKQNFAJIKOJFIMOJHKLBK@BHEJINKRNOVTKOQJLJHKGKCKCJNMHLHENGKMOQPUPUTOKPIJJJJKQNEIVMQDNMJGEDLGIFILPSRO^TRPXSRPKKJHFGJEJFDHCFBFDFGLJLGGFEPBIJEKBFKPTJIQLGIIGPNNJNKPINRNQUMRNQTKSQOL]\T_VUVRUSVXNUKOILQOHMINFHHNQMFIPSELJEIKFIEKKGNFNEKBGKHGPBOIBILJGPCGDEGDJIRNHHJIBICKELRCQIIGOTOME?MEBNCDGHEHGJHNINUPNPJ?OIEIKBEFKNKHLCICLIKOMTORSRNKJQLKILMTOJQIMDMJTLJFWOEDRGOQYNTWJUYXKWSURMIPIIE?BAB<GAEE?C:DIFGKJFKMKEPIGKFLOHNIMKNIKKJGLSIEQHOLGGPMGKMPXWQSSZZ`[RWT`NUPPXVXPTNOKOQISHGKRJLSLKHNRLSGJMNGUHJJFGIGCLIN@EDHLLGKQPKCHJICNKHJPLEIMOQEPODNJIKLOMJBJGIFJJEKDGFJKUIJQMMXNDOJHONNGKAE?ACJBCGGAIKIQNRTYMIORJONVLDMKOJLQPMINJGLILSLGVTSVXVOOVUVPUVQWQTJIAJAJCF@KDHA?AFA;FFBHMHFMKPJLEHKJONQNMRFBNNHSMQIOINMJGJMIFPTPWORWZSWT]_UZYTWTVVOPTQRWPHQQJOH@JMJIHGOIMOPONLATIMOHHFGNLLAEJOAJMNNBEGGEIIJMIMRJOMHNMQEKIJOHQKGKNMOHIINIIEIFKEKKKPPNQMHHOQOJHOLDFMNJLNC?KNL@FLJOQQQLLUMOILPRPOLHPMSKIIJQONJILPJUGOQMRSXV[V\RSSLTNPLHHEFIAPH@HH?@H;BJ>D?HFEBJBELLNQTHKPHKPKGEJOOUPRRETNKHFJLHOMOUQNQS_TW\ZaTWYRRQYOWORQLLQJRMJKNRHSGOKJDHLHMFGKGDMHNCLNJOJIPLKDJGJJMHJFCGIJMIMOGNJJNHIMFNDMNOOMQHPOOGNEEK@IKIKGPELHNOOELHMKHMJGLGCHHHL@EELAIEQNMQMONRLLQLKPSIMHIQMGCMJKNDLLJJPMNVUOUOWOTTXPPWXRNGJMNCFFEDICKGA?CDD>GD@CCE@TMOUGSQMMULIJJNKEODMKJWIIJHNGGMGLQNOMQUSUYRSUSVZQZTRWOYXRZ[TN[NOIINLOTVJLKGMQKGPQGRHIIJIFIIILKMLEIKIKMJHEJNSMMLMHGIFGIMFF@NUDONNJNKPDIMIGDJNILFILEEECKGHORIMKMGLLFLKDGMIELMEGIIF@HHFEPMIMTOKPMOPEIPIGMOGFOQMLKRLNTTNTSTUZOT]VSSRUVJPNNPEOOHMNEFJGHICGF;FJ@ADB?EGLNCKHLFGOKOJGLQMFIFELLJKHVPLPKJKJOFIKHOVYPT[WPSVVX]UURRW[OSPQKNUMMIGEMIPLKLJJFNIOJOPHFIMPHJLLGHMKKOIDNNLNOJLNJLMLJ@GHGFJJIFGGGKPEDPMPGMOJNLILICFELFIICKLMSKNISPGDEJKIDLGDMHIDH=AGDBMGHHHKIMLKMLJONCOVNKUJRLIPNUNOGOQRVVLVUNPRUNMRQOLJMKOLKCILKFNFDIFJE@ADCCCAHLJHGFMHPIKMNIGHMLNNNFIKJPGQKPPPXKJRISHLQLWTZUaPTRWU[VOUXTRWOQLPRSRRKGMJJQPIHISJKKGKQRONONQMHFSKUNMCLKBMJMGFIG@LGEHRMMLILJLOLOJKKJPOPJNITPMLNJOPEDAGIBDMIHPHLDEMEGLIJHFEKJDFENA@IDH@BFCHAKKIIFMKMMKITOPLHIMUQEMPXTNNPOQORSSTTXROORORRMFKRIRINIDEIHHHHPCHDLIB@GBFBEMJFSLFNJJSHISLMLIQ?NFGLTMPMOVMNLOQHJIRQQQNQRRZW^XTSSRVRRPZYVTRKMUXNQNOLIFJNHPMMNITJKMGOPFN@PMIHIIJKNKGMHKGCLQJGEIEHL@LIONJJKKNLIDPIREQPINNJJPHAKIHJ@CILJJJJIPCFMLLHHEFK@JHADJDHG=GCKDFCHN>KMEOIMKDKKPLOSQPKOKJPTOUULTNOVTOOUNXWKIKKMKJJKMLMLOHIKHFOKNMJGCDE>DBHEMLIPJNGOSGJRHKNJPMJQMLSSVSONOULSKKJNNKRRTX\SX]STWUQVQYZPPNRUUUUMOQOILKLNIMFJJNDLJNOCKOMMOLJOOEJJGGGDLOKJIEMIMOG@OISLFNIJFFLJHPNHPAOOOJHIONLKKHRINGCLKIIBOKJAGQLKJCLIMHHICAHJC@HC@@BEC?EDILHNJELREPOKQLOHPLFQMUKRRWNOKQNSLISWBWLKKOMGFSNJKKKNMPPMUQLMJRMPGGJCB@DHA<BFHJKNTILJKGNDIDILLVIVVMRPIGQLGLGFBSELVRM\TUMWYPNRVOSTXMTWSQYVOQLRPNSHGQINLINOIJJJHEQHCMKJLKDTLGJHPKHDHKIPJJGPLJFMFGIIRHKOJQOHNSMOHQFNHJPOKRLINPPAGIMJIPMGGJGGHFCLDLKKAA@>>FAICB?EGAJBFIMIFLCQKRSEGPORONPQPNPGOSPNNORWUOPHNMORIHHLLHIFOJSSMTPISPULKMOIJIEKDDEJDTHJDHKMNHQPGKIOMNOJSSMTOPOMPIMJNGHLDERNNOROVUT\MYPPVT]VT[SULQSSQLLHILHQKMEJTOIQOJLJLONIGAQMJJHGIKEDIJMPKJPMDIOOIOHFPJGNJPMKLLHHPLIMSQLPKKQLIOJMHHGBGJJMHHJDHVGHKHEFJHLIEGEEMGDA>GAGG=@@GFMMQNOHQMLMHMMJPOLONLTOOOLUNMPNVNLHEJNOSIOKNSMKHNHGKMTPKQULNRQPFFHBIEGJFFKIQOLPHFGIOONJPPFIQLNMTRURTIGNQO@PDENKJKXRUZKTUOORTMPYOSRXRQMPPPNILILMQJJHJPMFHQLLMLKHLJEKGJHKMEKDGDNHQMHKCJKCIHOFPJKMKELLJNPIHFKMHQPMIJGJLPEUHGGDISKLQUINEMMMEEKSCDOEJIIFE<BI?AE@I><BLGBGIHLHMOJLOMNQMNSOWFKMONWOSMQJMLHPNSKKKKMLQCMQDLKJNNPMQMXTROKPKEGLOEFGDLJGINQHTGOLSOIGIMJLSNQLXQOLLSJNPLIHPGKUOOUVNNMPQKKRQHSSIRSXPMRIFKSOPLKHQMJPJJRHSMNDOIJJHGNIKHQQKKMKFOEKOEGRJNNGGGONFCSIFGLMVGHPOPIIOKKSGIIHMLHEHSFRGGGGKFMMJMHKJDMOOFLEIIJFHGECF>FBDBFLAEGHLCCFOLKJKIGJJGMKIKJPNQMHOPNHNNNRNOIPKPGJDMNAFJHHLJMJMSTXTMOGODAFEDCHBGMMIONGNILQMHORKPPMPNONTQTPNMJDMRFHJLMLMVRSWTQPNLNFNRPQSWTTTUQOLRGNJMLMJLNNQMLJKNLLFNFMNKJKEHKGMKKJDCLTLELMEPFNHLMIDRHLQMNMKJNITHLOPSQKLILNQGLLPTKLNKMTLLGJRLLMHJMPULM?DJIGIA?CFACDJBBICEJEMALKJLHQIHOLNPKNJPKPQLRSNMSIMNJNOGNNOJIKKLKIEIMHQGLSJMPJJOLLNQ@IHLOOCJQKHFLGNMIKJHMNNNNONQQWTSTSRRSQMJEMITIJJQ[UQKTPUNQWGUNKQMPLMUDLOMOKJNKTPJLLNLLMGLMJKNKLNNFFKNIPLRKGLKONCLNQOLNORKLEJGIDJLSIITNRNOOOBOJQKKCCMKJNELNILQIINEMJNIIPMGEJIPAFHMFCGGKDBICADFKDEGGHGHOMKLIOKLLIMQNKLKPHQLTFRKPNJIKJCMFNSLKHQOLMGEDJQLMQRISNJMPNKLFIODFKGINPNCLKJJRPOQMRMRKVRQPURPVRQMLONICIPFMUTNSNUURNMROOKRXPMTMSRWKKSEUHTOULROPNIPIDOHPLQGLIKLOBJDQMJEGIKFGJQHIGFNIICPFKTVOQLHJOIJKMQAEJPLMQJKSNIPNQKLTJJOONMTPCPKSQGYRNELNFLKIKIDHIDIFALEEEGFEFKMGPMNLIIJLLPRIKOGIMMRJROOLLNCHFFHQNHMLEOMCLEGCNNGMSOLRLNQMLMKEHMQILHLIGJHIIIQTCUMPOUOSOSPTTQPRURCRIDIOGLJLOPHQPOOPNMPLKOJIRSEKLKRJROIQMKLGILMNIPOFMNLJILSKONNJDCCJFNQMIPIOFILMIHHJJTGIJRAPMLKOPQDJJJLQNLLRHOPOKJMIHLOMEUORMNUQOLTTPTXOLIWMQFPJMJAGKFDGHDFDFJCEJEIJMOMLDLILMRQOKONMOMGQINOONOMORGLKNHJHNLOOOHHFDNGIAFIPMLISKLMIIIBGI?OLOLINKTHHXJJXMPNTYRQ[PSVQWNONNJKLELPMKNTMTPMNNSLJLQCMIKHKNHMMOFLMKHIOULCFVIJGSPNGPKOLJHJMHOJJLE@LNLFQFPKEINHHNHKELOHKDKOLLKKKISRMISMLLFJKLSJNIFKNRJRSEKSMQOUNRSINOQLGNHH@PGMLHJIFACIFHM@?QDGGJHEGHGHNNJ@JJXOKRPINNNXRQJLLLIHNJNOQLCLFHGJHEJJKNHCRKQFMEHOBIHFAIEIKJMKJUKIPKGESQQRKRTRYNUSSQVLMKONMLPRLOLSQZQMTOIUIMBFMLKKOMKCSPJOQLMPETPOKMTNPMKJPKNFIGLHRHJKOJKNJFMRHSLQOKNNJHKHMMKRHILIHMFINLMKKRMLGDILEOOHOKNLYOLMQZMQRMORKTILNMURPHLOQMKJJGKKG=IFHFEIIKDEMMDJQLOLFNKJHKNGQWNUQSNMNMKOKKEOELFLHRPKMDJDGFFDGLJIIKFJKPMNJESHGFIIQJDRHOLRLGOKQPQSNWUOUTZSQUNOKHINEGJNKESPOTJKOTLHMFKCDKGOFNROILGMNJMSNMOPOQIIFMLSKSPQLMNPLRLMLCKJJLPOCLMFLGFQNKIHJLEMLOKORHGNDLIJNTLEQHDROXFGININLQOLVWPMURPMPNKUSPSPURILRLJQIGHLJLGNHGGDNGCEMIPGRTOLIMHOKHFLSGKPLRLPOCNJNNMOLLQHTLJOHKFIJMLKILEQLKFKILIIENLIKNIEKAKRRLOHSNSOKSOXSTTTTURQNPSRTOLPOLSSVOVRRRWIZIQLLOIDBNFEGMKOOFLMJJMMJIQKROLQHIOHHIGNJRKKJJCNLOKMOGMLLQJFFKGGOLJKROGOKPGMIGIJMBPQLKPHOJXKKNMNKOMPKQURPSUNKTRSTPUTUPPQTNKPNKKMKQPPPLGHHJOHPLIIMNKPGSFRNNKGJPINQGMMUGUPQKIKJLPLCPNUJPNMOIFJOHJIPFQJHEHPRIHLTSLHJGNGGPOMMEJGMHQMSOOWRMRROQRPWQRZPPOOITUHKSRVRVQZSQNNHNGNMNNHLJQMHSPBJHQIINSFLGLKOLKBFEOMRMGKJQKGPGLFFFMKQNNNHOOJHFIOPMOLINOOEOMLGLUIDPQTILMQMLNQTRKQHPOSQTRTVPXOUVPYTUQQUTKGRDPNIONKHHFLGLLIKF@FOFFKPHNLRJOHMHMOCNHTMOQKIIMJNFPNKHPITOOLULKBOGMLGNNGJHNMLIMOQPQCGMNQNCLOQPR?KKKMTUTQRRRSJKUOMOQRMQPOJQSHLYSSTSTRFHRJHKEPIEELEFBJQIEJQSRQKNIJJLOGSGCOHLDXOGKJMFPKWGHMHHOMLHILNKHSRMDRKPOMKLLEJQNTOINKEMOJLMSROMLOKXQQ[TTWJRRUNKQUQRNSNNNOTXTDQLMMMKNOLINNMINFQHOEIMOIQIOJLRIEOLUINMFLLPOPRIOLINDIONMQONHQLSNMKFHKGLRNOMNMLLMMGTSLKPLRLOFKGNRNHISJOOOVRVOTQWWOTQLRQMPSUMLLU\SUNWRSMQFQNIJCCNFOADDFMKKKRPILZJGAFEPMNHNHSGSIGLDLNHJNKKEQQUMHDGKLHKKGDLONHKFMJMPMKIFMHNHJFNKKMPJOIJMRPTMRVUcVPSYTKUTUUSKTSVPLVNTPTKPMLOCKJIEQMJKOJKKOJIMNINHMLFENKOKFJMPJELQKOFHIIEGELDIMTQMQXSTNRPIOUMNMJPPUWQNYVVSWTLPVMOMEKMFKLJIHUVMPSSZOZUKJQUROSLNMPSNXUUWWWSMQOMPLOHGCAIDGEKHDIMKOOMGOGQNJKJJTRFMFNBJHMHFJGLDPMJRHLJGPDMCMMFLJLIMLNLLGGIJHNJLJLIMIMHOGKIOOLNGRKOUSNRZMMRSRZVTZWWVYSORJVHRPOORGRHHTOOKNQRLEFLNNROKLMKQJMQLFQMCSLIJIDIJLOIJEEJIOIQORSMPGRTQSQQNJOLTNKJVTNPPOUTXWUSOOTGOPOOJFMLLNSRQLPNKQPNMOPSTNQGRNQLSPQQQPXPPPPKIHGJ?BAAIGC@HFJIMGGNKILMMKNPITHPNKLEOMSMIIKFMMRNAH?HJOIFLRJFEOPPIJUCRKLLMIOLOPNNLVGKIJMMMJNJVRRPZVWXQUVWTUTVT[RTRVTROGRSOPWKSLQSPPMDNKINBVHRNOLRRMMQLPJNFKOTNOTNMINMNS@FDIHCGEIKLMPNQPNPRRROEWLRJVTORYZOPTSUYTSOPJPJGNQNRHKONQUSOSPVTOSRINMKJNTKWKJKNQQZVP[ZQWPMKGEINFBIFFGLFIDFHEOOLPNIMLPNTNMPLELMJDJIKLNHMSLHJGFJHKMJHIHOSMFHKNMIOQCQLJLEPLJHOHNJNSPLKPPKSWXTTSTSQW^PVXVRRZSOPSLPITGGQINQJMPMTJFLPOPELOONEMLKONKOJKMMLNPLJOJJGOKNLLIFMIF@FMPJLYVPSTRR^TPRLYRVTROUVVOQTRPVUKUOOQKQDHKNVKGMREIOOUPMNPVSONLPKKUOTPMLOOVKPPMVQNHMLIF@FBD<BD;FGHKCOTFTNMFRHNKTAOFKKFGGHMJKIGNHKJFIOKJKKDKLHMLKMJKIHCKNINKMUOGLLIMGGJJQKJNTQQOSSQPQTPWQUU`X[X[SSWWQXQONEJMGPNQWGPLKVMERNHRMSFHKOKQEROJGGGMNHNMOHNOLOGLGJGPGJPGGTANFIOLXSXWRXXVVVT\OQPMTUQJQ[UTZUPSMVTHQMHIPKNRNILQPLHOMS]LTQPDONNLLDMLTS[JSUVQSNPLHJOIHGJDCHJGE?FEGGPBIHMONGGOMHQPIMKGOQRHEFNMMPLHEIJQGIPKMEHOOEMDECFGOOHGLPMNNHNJHKMMRJJPKRIJNRLSZRWVaVT]V[X[QVVRSUVRWSUQRRLKLMKMVGJHPINOMQOOOVLSPJKQQKPOKJQSPNPKMNKONGHCKFAFHLGNMKWTST\VVWPWQ\VLNUTQHUYUSUQUVWURSSKQSKQCJPKOQMKNQMMKOJULQSOLKVKNOUUNQSSWR\WQLPPSJJOJ?OHBEBHDJEEDLMKHIPGKJJMQQOHILERJROIKKOJMJIELMOLSJHLMIPQJKHENNLMMQSKGLVFMNQIICISHFMVNIJUTUOORSYWUX[bWYV]UVYPXSVR[LQKPKQKNOMSHIISHJLNKOSONHHHKMIMTIIEMMGOOLNLNCOKLNMKILOHDLDJKQQRPTVRUQ[M^WRZRMRSJX[SRTZR[YMR\XTRNKPMTLMMSRIOQLMRUSONOHIKKLPKQPRRUPNRXSVZXYOKQPJKLFKDADBMCGCIIADDEEMQGPPOIPLJDQHPJOQMFKJPPCPLOOOJ@PITRLJOGOJLILIIFFJKLOKAIMFLLIIQNKSLHHJOLRUTXU[R^YNX]STZTVXVTROUPTNIKMKDOMHPHKMGMOHUQPRMQLHOGKSKJLOPNMIRQDLKKKHKLLJDH>DEKBKNJJHPYVVYV^R\WRTVRSUPMNOSOTXV]XVUOQTMKSKTOPEKQFJHJQPQZRTNRINKNOLIKRTRLVUPPTPT\RXRPSLEJMCEMDFIDBHOHIPJIKNKK