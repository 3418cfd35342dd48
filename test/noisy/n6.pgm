P5
256 64
255
FLJTLOJHSPSIOHNRMKQJLGDIRNCFNEKQMKMQLKQKLPLOLMNIKFNGMJJLGMMIPOPFQMHSNPUVWa[ZWYZYZ^^ZSVXMNOUOJOLOOIMJMFRFLOPNIGKIOHIIOIKJHCMLMJHSHLKPOJKSKLSNPPOGM?CJJQOVQNR\[X]S^`^^XSUMRRGLOKLO[VYVZ\XWLOIMDBHOKLKMNEINRQLLJNONJMLRNLOPMPVROWRSUSPNRNOPJKILHNKDANIM?EIGHOORPJOLHKGMJIIGELFINNOMGNLDILDLMBJLNNMKGGJJMLLLLPNMHCLPNDJHPHLQILGJKHIKNNDILISZVWYYY[X][^[\a\YVLOSGJECNKMGNFIHHIJFOIDQKLCGCNHIDIKQHSLGNMLKNONFNSOIUKMJJLBEBBLPPTWVWVaYZ[[Wb]YPTUMFGINMMKSWZXZYQQLNQLOJNRHNKIWKKLKNWPKKPNQBNNKIQMQIPLRUTUNTNSSFPJOMHGFCGETLONQGFNNNMNQIOKGNJMOIELCJJMNLPCGJGNJSNGTPGIILFKEMFGQEHJEFGKJGMNMKJGDOINQKGFKNLEFOITS\VVU^^Y_U\Q`]f`X\[QHNMNGLFJENOHIHHJCIMPQJLOHLL?FEOIGNIMNLMKLNTMNSKJJMMLNFJ@>BDBNQUQ_]QaYVW`Z_bS[WRMHLFJHNPTTVTRXYTNMNOLLRJTFKPKUJPQMMOPPOQLRMQMNFQNVKXMTRMJQMOSQLGMTNFFKJDPACIKKBNMINMJMHJMMLHJFORIMLKHEHHKKHGSGBKMJLMGLNHEQINHJKFFOKLSGKEMHLMFHFOJJLURJNMNLLPQSSYRS]^ZPTZYY[]`VXZWONNBRCNJSJLAJMLPGKFGPHJNDJ<HC=?ELDNRPKTLHJLOHIQGLNRKQSBKGGBAKJ>QS][\_YSV_dY[TQYEECLHLBL[TVXSUUTQSIOMGLMOEMMPHSRPOPRNKPRLRROIJGKKMSMRONPWOPURSPQRNNONSDLJGRGLMWKNLQGIMLILOIRKOHPOIKHBODPDLILKGHFUGHIIHQJFJHFMILJHKJCGHM@HJMJIMKTKPBKSGHGIRQOGPLTX]YWX[[_TX\Y]\UPQOMCDGPKDGHJLILEH@MRRQSLMECG?DGAEEFADQJLLJIONKOOSNSKKLLLCEAH?MIDJSXUX\YT]\T_[XLOJIBDE>NLOUV`QMMUMPLMEOONMKFSIJNMKNOMTMOTLKLLMSEWOPSGMUTOPRO[ZINPNNLSJJGHNJHIKMPLOHJKLOJNMLJHLSNNIMMHLDRMKPLKJGFJODNHIESOEJKILEGLHNGLGOINFMKGKPCUGFJHLPGMOMLIIOQYV\XW\ZT[TXZT[SSSSOILLAFCDLTHIMDFENILHNWNLGKBFH=DKOHJGHNOSLPJMKLILMHIDQFCJ<<EBC@JJPT[Z]\Z]YTXRNLLGFGGDLJRQQVWVRKXPJQHLINEONMIJIKLJPHNMMOORKFMEFJNKNPJNOVQORQVLSPPQOMMKNNNJGMPIPLL@RLMKTNHMMIJLPKOJFGBJOILJKTFKAHJSFQEMOILLGDDEQKPOHHMMLLIGLJMJIJHFGJKKEFMJNJMRRUPP\QQTZRTUMQ]SQQOKONFGKEOJMLFQNOPK=LNIPOJKMMBMHLM>IONRHNLQJMNMJVLLKOMRDGGDGFECAGKNLROVUU\[W[WPTMRIDGJ?FHOSQRQLPJMOKNINGQJKOIOHGKQQTLOIRPEQPRJRJINNNTKPHNRRDVFMRTKJOKQMMHIJJOQIOLHVQOQNPNPLHGJJMPROPFQDEMPMLKQSJJLKJJIKLOKJKLLFEINPLRBKMEIJMGHPMOKLFPKHOJKIEPFNMRSP[XRS[WZRUPNPSQIMGJLG>ADJJJLKNHN>RHSMLPFOMHHHKESOIGHCOPNKHKFJTMPRFKKMOKFJDDAGBDJAHMSPOSPTUQNZTUZPRHONIQMROLMRMHGBHCHIOLGTKRKJHGONMLLNNJRNJSNNRKRNNPRRNMRTSRNNPMOKSNNMPGHMRMRIPGMJNOROILGIOQEOGQRSIHELELLGMJFRNLFNGGQGKGKHGKJQKNJJMJIJIFDGLASKHNHJANGHOMFKQFPLKNNMQONLPGUKKNROKKODBAH@@@DIFRHQWUKMVKOQKFQHLLJSJIRKUKFTPGGOORIRNFIQNLJPMIGIE@DEDEHJFJCKHQRJXQWTUXSZTVQMSKNWQWQNEOABKFNRLOEKMMQOIJMMKNMQKGLNMOMDPNHLILPPFKOMLFXMOJJKQITHKIBJKJNSIKQDKSNMFKQCMJLHGJLKOKKJIISJMOIFHKJKRGCHLFNIIMEHHDIHIGODIKJLNKLEGHHQFIOJKKRKKNMOUAPJPMOLHMLKJONGKLBDA:C:<BBHLJMSTQPQGJHMKRPSNPMVTYOSINKKIMHFJNNQHHOOJOLMIJFLDANLBHGLLIGAKJJKQSSXYTYXUZ^YNROSMJUJGJEKFGLNKLOJMMLPIPQLUOROLRKONPFLILKLRQOSKDMNIOHLJNLKGNJNMIKRKQTRQJMJNRIPOMOKPELOHBKLHHHLOINMI>HGIRKNNLKIINKNJOAGEOGJLNHDHJOHCDHHLEGIPKJGHAGJGHJCOOSSMJNGGIJ=CJEBCDDE?E@:>CBFOOKPYSGLPJIRONQORQWTXVQMMRNMXDFKIMNHFMJRLNLAOINEAGAFHHKGTGF=DECIIIPVWX[^XZ[UVTQNTVVHJGNCCPMSKILEFLPLBNNRLLMPLOGGHVKOOFKNOOGMJOPQQZHTLGGLJIJMMHJMJMLJGVKKNNNIEGPMOGDGRLHLNROIPHMFLBJJLGEHGFEHKJFJGKJIKFWFMJBMCILLOGPONOIEHLFOOGNIHPNNHPQNLMKBFKFLJF?>K<F>>;@>HIMIGPSVVRMGNHFILOUZZQVVYOQWIINJKNNNHNILNAJILLLKFH@HLHIEINGJFAC@ADLPHZQOWWbZYVRXWSMZIMMGDMKGHNMMVMKNILRIJQKOOEMLIGPESOKIFKLMJACIAIGMGRHMQPQMDGIPJAMPMKESMLGJJMJKIHNMLROLGNSNGMEKBMIMEJDNKCPFJGHFFIXLLIHLJPQMFEKEJFGFIHGJIIMGPCNNNIIDMFMEJLPLJL@LMFEEA<B@=;B=EBDKDGJIKSPQUTQGLISOHMTUUW[XR[PYTKDCLQLDNJMLIIGHMHDKELH?GLKONOLFODC=GCDNNOPSWO\MTYX[ZXRMNJEDHKILMLHJOQLOPQJJLPNLBHOKMKHPJOIJJLMGSFOMFHJILJJRPNBQJMRNLMFHKIMHKGGNMKMKMMRMJJIDIMJPGJMGRNKJJLLMJGGHEJMLHKGHLEKFKLLRKGECHEDDFJJCIFDNNKFMPPKMKIGMQLNGFOCDG@AA<@B=?EG==LDFCEHSMKQWROULKLKDOOWQ_TVT]QLUUJPJLHMJTPMGOQLHILDFDEPEDMKPMJILCHD@DDLPNSZJMSZQV\[aVTSLBOHKBQKJIILOPMMJFHLLNFQMIKPOJUSMNGHHBJLEFNILDMEOGRRGENQLKJMGLJMMHKOROMISJIYILMJQLLLNTOKHNEGIQCFIDFLOELHEIPKFIJGIQJMILNHNJBHKJHLHHECIAGMGAHDNIEBENJNJOOQDNKMFG@G=C@;FCCLD<HKJGGIOJINUOKNVFKKKLNXRWTZ^]VXTJGFFNOLGOPTNJJMGPLAGHJHJLKFLJPNMEFFIDOELQKKMRTVSRKOSUMHLNICIGNULSONKRQKKLMOOLPMTUFMNPNNNWJFCOCHGDCQOMEJEOOMHGOGMGKLHHOISRJEHQFMKNKZKHLLJKJOMLLFEFDEJCHJJLGHGFAGHGKFLMHIEKAOOIPTLIFBHGQDLLHOLGVFKEDCJEJKPPMMJPLGMRGRGKFGBBGAB<FCFHFJHI@NFHMSNMGM?MMNLQOQYY[XVPSWKLTKNJMOIFNMGLHLGILGFMJOKMPLTITUHLKRFGJMSJVRKOKRXPPUPPQLGRUJTKSQMMKMHPOPJNRTEHVKFEMQOTLJLFGDKKFGKKEJIEIEJIKGLKLIEHILHGIJLMNKOFQLKOHQJPKQPPOQNEGMJLMNEILKLIERKKHGLDNFNFILNNLHIOEGGPFIHKPMIFICLPJLHKLHMGNNPGGNHGNMQOMIGSHEH=DEFCEJHDJJ?LINILJKGIKHKIKCJKIMTRXRWRWTMPNOHMHINKOGMHHPTGOHGJISPL\LPUROTPPDVLQTJQKQJIMIPUQWXQPKMJHSPQQXJHHRQIGFMFIQGMKPOKQHGLJJLNMEOIFIGKKLNODDRJPJNJDNOSJKFKIJICDKKIFUOPMNLHOGKIIBKOHJPNKKLJSMMLIJGHJPDLHLL@HNIGGEHHO>GIDFGICFIIBAMFJIGLJJLGINMQJMMDGNSJQULWLKHH@BBBJIDHJITESPCCAIG@BPAINFKOQUWWUVXWSOMOMGSKBPMMOHTGFIOAJFNLTQZRTSYUQYITOPVTNRVOLNIIKMLPWNLHJHTQURVSMRUKGODFHHNGFSFRLJORPOLMIPEGHMHRKLGLGFHIIILJPEIEKRRJLKIIGLKJOMKRSRQCIUIHNLKFIPFPHIOJ>MIMKLMJCNJNFGIKJFLHNEFPHOIBFMGDJBHHLKPLGFFDIFKCAJHLIOIINPJGNNMPSNWQZILFCAKFGJGHKOLHIDJC=AA?LGGHHQNOMRVSWUTTNURQMESMFOKFEGHMJLHJQHLOPSYVXSWZUYV\XYNTOPMPKDIONJLNIPVTGLQRMSUZSWSJHMMNNMQFMMUKQRNEKMQQKLBCJHNNLFPDMHPGHLPQPJIFIADMJEKHFABGHTNGDWWNLNXBOLMKTLMGHIHODPJKIKNFILMOKNLJQHNKSJKGMKHMIHBJEMHEDGJOJLLPIJHPHHFLGDKIUKKQOWOUXKPSUNKGFHKICFGLEOJEFCHAF@ADJECHGLFJMPRQNQOVROHORIGOIQQINLNHQGJKIJLOOUYdWUUNZYZNUQRHEKOCFEGHNEQMTKMLPHRONVTTWWRPFJNMIQHMNRQFQTJWQOORMJNHFLFIKGINHEHFLINPOMMMEKJOFKFNK@JDLIJIIUNPLLQHJIMENMMJNHKKIPIJHJPDSAOIQOMDJGLBGHIMGDHIGNJKGOGHIHFIDINPIHIEEDDGKLPLJNHLPKVPXQQPORIPDLLJIKCLJHPHDBFF<:8A?FFAKKDHSLUYWTMUMTJPNOOGGQSVIJOJNJHLKMHG\VW_WYUPUXVRaNKPDHJGN>DKFGKGFIJKLMNUTQRVZKGLFQINHHEHMOGJWTQKLGJPMLJNFSKJKMFHKGKMJKPQFLIJLHDLILEFOFMFI>JSJLMMLJMEIEJCNKRTGJKJLNMKCEKKOGRIJJHHKEDHCOIKJKMBGNPGOJGOMJIIIMNJGIIMJKFCFHIKILLKTNNRTJYQTMEILJNUDGIFGBAGP;BD>C@DEKMALBFDPHSNNXSRTMNMJOMPALIJORHNDIEDLMMUMVYW^Y[X_ZUOUNOHHKBFPIBQNJSHOLHIKJMVRUPRVXUKMOQPNRHLQUSKPOISPQRRLRIKIJMFOHKKLMNRFOSOHHOMMAOLNNIHHHLIQLPKINBMMKLMQKGMINCPKQLJPKRJKPLD>LJOFLJMMDCBIITRIHVJHLIOLLBEHDJIJGGDFJGJHLOKRJDMNGIHQWPQNMKLONQGMOLPPEICFJEKE::?>?=;HKJOLLHJOLNRSNQRWTMUMJLEMLIGMLNQDIEGHWIPLLQQOXYPYVR^RSMHDIIJHNJKNOID?IHKFHSTTXXULOIOLPJJMHLHPNLPYLKRKKOHIMNQHMMRIIIGMONNIIJHKLIPOGJLIOBKECONKLGEJQHLNQQKMLHNOIKKIIGMHIQJDEFCHCLJBJKLOMLHHIEHGIGGJRKHNHFFMKHNMFFGIOINCJIHNJJQHAPQRNQIGOOLQLNJHJMLJLFB>JD=JMEAC??AENQFHPOOLLQYXYW[RRPWOKRNNONKHKIHGKGLLLOQUXMSPTOSVQVSUXOMLJLFIDLLMJOHAAGJDJPSMVTRNKIJLNLQNJTOPLPJPFMMTTFINJILLOIIKLQJGLNIPPOOMTJURUPQJLHMHLMPJPKQNSOMQLJDHLHJOUMPEMIKPGKMOGKIJILEFFEHJGJJJDHKGCJMPHLFDGELGBEOFKBIIGKPRNGFPMIENBIPNNMEOGHHFLQJGHJDMHC@@CHGD@=DDICGIJPQNIKMUXSQVXUV_NLMHVKFNVQRIHNOQIE?FIHPH?GIERGPUW\XWPTMNLGEEDLNNHNALI=DHAOLQZVUHTMJEDKAPNQRWLBKOPQLOJILHMEJNOQJLLIHOJNNIILHPHKOJPMJIKBOGPPEGMLFOKPOEIOGHFHNRDPBKJOHKLFHLEMK@HEBKBQG?PQMGHILGMONIDPHMGIQIF@GKRGCIDGSOHKKGMGHHGDOIMHGBAEJFBDKKGLREGIEDIFEHHDCAEGHGKKRPSJOQPOURYPVYUKRHPPOMDPJJIQJNGGAICEBDDFAHDOOURQUXSRKOJHGQPJKQJCCABAABHLTQSROLMNKPSMLJMIJRGFHLKPLNEONIPMNIIJHJMTSQMMGXPLVXMRQVTOEOUROMBJOOKMIGINJJJKBUPKQMIKGHQJLJKNJSMLIDTNPMHHDJEIIIIIIHKIGHNIHLBHKHIADILDIMHHLNLOINLGUKKLQFMCGPBF>JLKMEPHDGCA?:CDH@?FII?BJEJQLMQLRUQUU^ZX[W[PPMJRREIPKFLLJTLGJIDC>FC=DDDMMMPR[QPVNNDIHIKEGJOMB?BFH@LOKLKPIOIMNNLMLTMJNNSNLGMGPLMPPNENKJJNROHMNROPLJPILLQRNITNKMNLKUTUPNHPQNJEHLNSPKQLMKHQHKMSLIADJQFJIDPHJOKEKAAMDMLLDJICGJMLJIJJKDMOEDMQPHLIIHLMGQIIFHOCLIIBKEGLIKLNUNJHLPKJEHHLE?KBBLFKQKJJQTLOSWR[ZVdV]ZQROQEQNJERSJIJJFKMNEJEB>;>?EAIGRNRSSRHMNOIJJFQMGEODB@H<FKPQRMPKGMOOQIORHNIMVIQGKUGNMVJLIPONGGKEOMOMJIMQYQOSNOOTLPKQQKOOJIIMPSURNOPKMJNMHJOMNJKKMOLLJKGGAFQHHIFIGHMLIKLIJDOOLKMGGHHHDMKHNGMIGBNGHJP@MDPHQANMSKEKEEAACGGFLTQNQRMGLILPLDAGDHIHCGDEDOHSQEOKSV\WXXVY[WWMMMKMNOKLMRKOOLIIC@HF;9?AGHMKKKRSGMSVGPIKDIKLJOCJ?LDDLLHKMMLJIKIHNQKKJNJKOJLRMKOMGIHKKLMPPPMLVQPJMMKQRWTIQNSUOQNOPRVSZMQPOTPNILDLQLNUNLKJMDENOIMJCJNPCHGA@F@BMMHMEFEJSEFDKGOKAKCFHDDGNONHLFMFGNLP@DQJMGLONMMGECDDFHHJKMUTYOXEKMNQJHFFBBGIBHDIDMNLMPKNQTXQT\SZT_PTKNK>NKRLLKLKMHH>D?>F???BBHC>MTVMMNKQTLXGQFOMJ@DH>CGBHOLWJMRJBPJKMULMOJNLMIJMJLGURNLMRIIKJGRPMIOMNNMTMNPNQSPORUNKPPVRROQLNLMSHLJLNRCONMJIFPIQLRDOLO?QLOBLKAKGTJNFKIJJJJNKNJKMFNJKHLSNHKIHPHHIGHCHLBKIFLMMJNGLMDIFFJHFFGQRQUOMRRSQLLFBIDA@@E@B>KAIEMVIQMWX^X\Z^PVURHLNMKGKJRJHKLHFGDABA<DAESGNRMQPSPMRUYQSKMFE@BH=FA<FGBAGPVHMJJHOPOBLNJMKKJGSOMDRNGWNNKNQMNFJMONJPLPOQKKSR[UTOTSXYSTVPPQRMQTFPSHKEPMKHNOSJIPGIIQKJNAGLGHIPGIASJIHKLGOEDMFDJEDLEHJQOJNBIGLEODDLQMJBJHKKGKINOOMMLHRCBDHCITQTSPLHHMPIGIHBJM<<GECCHPIIMQMQUXQUVVRVMLNOMMJFEIFBQMKHKOHFED@J@ELHNNKMKUT]OTKMKLLMKBIFFH3??=>EC?HSDJCACANHLRHMNMKMHOHIJKMENHONMJNKQNJNSLOMJQQNUSQZWPVQXPQQNRKSMQSRMQTKMOOQGONKLEIMOIMHJJRSKHDMLLNJGEKFDJAHIK=NLGICJKHPDJIJJMMMHJMEFIEGJHHPMLMNRKNLLKLIFLHIGBKJLWNUPLSSNOKJHGIBCEFCLGEDIJJLOFKMQRSaYUS]IUIMSIKGJHMKLONJDI>FDBJBJKMJOOTQRYWUWRVVSNGNMEBIJCC<:8G@?=?GB<@=IIOLLHLJKGIFLSGQNRLUMKJMMKTLPJLJOTKMJRNNNSTWOWWRYQZUS^VUPNUROINQLOPENOCLMGIUPLKOOMHMNJGOIJRLQFFJBMLKKGDIJKJIN>LHNSPFECKGHIOGGOQLIKJMKNLDOR>JJLKJHGG?BFHFETLTUZVOHOLFHGHHBGAEDIBDGEHOFGUVERRUQUYLMTMQMGOOKFOHPQJQIDDOPIFPHFNUXRXU[XS[YYVTUOFJGMGGAB9=???>BE@D=ADF@DHPPFPFPPEJJNKGFMDEKNFHJLJIUOONHMLJNPROTMYQOUMYRQSOWUTSLPQPRRSXROOLJJNRANKQQHAJENQPGIENQIIHNJJOGOHIN?GNJFJFIJMJGFHGHGHEGJKKDIIKJLKMMDGJKPNTINRFI?EAG>IBEORVWXXXRWIJEIFHEFIHIGEHQGBCDJLIOPMSXPNOLKFLSLKLTMPNIPTELRNKILMJNUQQVXVZY]XS^YSTUPQJFEG@C@<><A<;A<@AI9?CBHMGKOMKJNQRRFLKKJINLGLMGKPJITILQHRNMQQSNUFQNUSVZVTWXZRZVPQQNRQQQNJCQTKPJFJGPMLAIGOIHQLMKLKKL<J@CFDEFKFEMGLDKEIKMHJBJEMJJLLNJMLRIHKPPKGOOLMOJKHHF?GDADCAINNUZTRQPQEHIKD?OIONFOKJL?@DHHITPTONOIFYPIQJQMLMQMKJRLIHRLRSRVKSOPPPYQZ\ZX^ZVVUMUNKOKKJEDC@:;=G?7@8A@=G@D@ONDJFRKRNKQGVMHJHIJFFRPPNOPPPLHGLSSOOQZSONOZQWP[OPP\RTSQRSOQOTNTRHJMPMMOJLOONHEIMLIJIJ@EHIPCEIDFHJBJKLHEDGMLFLOGKKKMKGIILCILKFKMMEQLH<NKJILRJLBCA>;CAKIJNRRRPPFKJ@LSNEEGBJEPMJMMFCGJDCCVHRWKPKFHJFJJEICHJKMONNTKPPNRLPTN[Z\UTZZYWVXPXNPKPNOTLEDFC@GCEC:@<@=2DAEAHENONLFLMICLHKPHGHLUMKAOKPNLNQKIQQJNJINUUPNULOWYZ[[VRYWMNZUNRP[JOLQSPTPKSKOKLJDHGBGKLLLOIFDHEMJGKFOHLDJKMNJBQGKEIMLKHHKMFHTPJEILRKXEGHIJELKMGJDF>B?IE@AFUVTMQNTKBFRJEGFQLKPOJPFB@?@EBEIFPKRTLFLIKOKIIOKQKNILJNPLKRQSVQU\ZXSVZQS_[\VURPSPOQLVJBAGG>JAGG@@@;;A8@ABIPLJELMODHGMFPMOSMLHLNJNTRSNRQLMPIPNOXNQURRWRLZYSWUURQ[TNTPVXMPZQPSLEKHISJIRCJMGGHOKPQSNJJFEKOIIGIGCJKHIHIIENKGHDHKGDHEMGHNDJFTLGMOJKPOGHBIIJPENCD=;ADGKHK\ONVJLJOIG?JKFIPELNJDFIDBBDDGILLJMNJKNGMKNPLHPNKOLKSQJULTKOXXPRUVSWSUVWX]OONGORMMLJJGLLBCEDA=BA7=E9>EJGIMOMLJEMKPLIMQKMHLPUUJHOMJPLMNJDJLOFSQNTQRVSNUMTW[UVXQSXSTUNRRQKSKOIYMMLGOILBDEQNQNOBKFEILJGMNNMMBNDEIOIPJHIOGEKGIIHJOINMGILDNOOLIQMEBJHKJNILPED@B>:LKEQNXHLMLMLJOBDKPCLBGBOFE>AA?HDCFEFMFCGJKIJRLIFJODTLHHIOUVOOWUVWVU[VOIUPVMOPQNCKGKTMUOOKPIQLNIKGFAB>8>AAEDKIMDMMINLQKEPKPHPJJLPSNNJLINDMTSOPSPUOQMSUWRZN[UPWNRSWUQVYSTMSQRPKPIHGHIFPNKPKOJDGHHKJJCHOPMCCJNGDINJMMDJEBNNDHMEKNKHJGMIOJGMIGRRHSNQNQGMHJJRLKD<CBB>ECHCIAOMNMEGFLHDICHFAEFHFAEBD;C8AKEGLLLRJNMHOLUJGNHIOKNJMRMVSWSURSSQROQONMRUSOFGOSFKJKIHGHMKQIWRHJFFFBCAA??LDMILMHRMPSNLNJPLQJTPSMVKORKKNJMNMKLUMNUNOPTSRSXVRUWQTRYSNSQWKRRNJITIJQOIFLNFMJLEKHHREKERLAENPHHHHLNLEICJGHGFKKN@IJEIIIIFOLDJDNQMHFBGMKSFEKMQGLMGFJFF>LLLCFIIGDHALJJJIF@KIGJD@J@ABA?9B@EDEKHNHIFCSMQNGFNKIILKIVSTXNNN[\YSKNJJLLTRTJNKGBMGDKDAJITVWTRPKOME>KEIC=ISIHJHINMHQNESJOLIIQJDMPJPQMRWLKOUQPWSNUPNMOMNRRVSTTQSKPQTQNSLSMUNRRLGJHMPMANHRKFGJENLJNFJIGHHJQ@FEIPCHGHSMFPEMJIHGJPHGFINJIOKPJKMQLMRMNKOBGMLNXJNJB@ELLGHJGFIHHJGIFOBDJFQCJE@J@EEIA;?JEGAHJGDHLPFJLVFLOJKKHRJVRONIMQZYYQJLGKFJHOUOKGDIIDHJCIHKMP`Z]bYSRFGFGB=GDNKMMKEJFJOLNPHJLGQOIPJNKRMQKVONTNLOMOJPGMKQSNL]PQXQPSQKQTRVNQTNTVRPNOLKKSJJEGSNMLILIEKIMHRMLLMIJGPHGEMHNIGLGMJMMLIIHKOMPDLOGHKLKJMILKNSNOPJNOJBNFHJDLLEGFF@HGOBHAGJJDEDBJ@A>BFBEA=;>?<>=9DAEKILGHJFJNMEGLJLBQMOPPIRROWQVRMMKLKIIGKLHNNLCEHJHFHBNYXYcZ\[NFFBFA=GBDIQLIJLHMLKMIMMLOKRLUJQJMGOQNPPTKRIIHKPSROSPQ\TPSWPUVTTVJROPHMSRVLPRKUNKROLIQPMJHJVPNIIHPQIGHHLOILMKJLLEKHINIJELDMEKQDAPJHJGJRTILHOKKRHHQFKJPLLJKFIHN?ODKIKFHDCGPRDIHFGHBOOF=B;A7;@;<:DB=GIFSKMEMIJPJOGPPNLMKOSWLOSQYNMKTIBLEGEQLKGROHOJEMEFFMKMQZ^Ya\ZVKLF@FF<CCINGKQGNHKPNFLROMFRJPSRLNMSUMJQTLINPPLMLPNVUQQMOVNXOJTPQNQIPOMJPNMOLIGOUJKLJRFLKNGJGKQRMSLOLJOGNNG?HGJJJRHHLEHIFEHUINPJRNNJGJGMNIKPONMEBKSNJNILIQHGIFAGCGAKHGFCJHFFRGDDFK:KD>HBB>@AFB=?ABHIKFOIMKLNJTRTINRILTPIURZLROQQJONGCCIGMAAJOFMNNALB@GJMLQW`bW\ZRNKEC=DC@KGLOQPPITLRSFHQPZPLQNMOTNNNTRMNTQOKOMPOOXPRLRPTQZLTTUULCOUSPRNNHRUOPOJJSLFHJKMRMSMMOQHEOLMGEKDMOFJOHDJQBEPJNRIJIOHKUDBLKFCLJDPTMLDJJLQOPPKHOIRFHOJPJHNJIKRTFJIPKFKLELIGGF@FECC@LC@>7AA@<@GMJGHKJEPMNGNMNFKJKKURNLVTPPSKRKJNCIGFIJFPLKGPAMDGE@YMPTW[WY\SNTFFBE>@EBIHILJIKFNHOMNMKNRLLOKIOPTTNTSOUMRQKIJPMZNRMSEKLZRQLJSOTMMHVNOSMPDNJQINKMLPKGOTMMMJKJELPMKKPHEMGFDPJMFJNKEFPKFCGHPMJOMQKJPMNHNEONPGLPDSNMNEPFMRHEJJPGFDLIQJNQPOIQFKLLMIOEQJACHA?IAA??H@DJ@CFJGEIMKLSULBQNJIREPRNHWVQMUQMILLIJHOGLGLNCNOQPHLPHGOSNTSVWMMRONPCB?B@=HTLPQILFHMPQNVOKRNMTKIOMQNOOPQLISONJJNQRLONRNTZMRMKOPNOSTNOPRFMRLKPMHJDNNMGLEPOPIGOKJLHJLHJOHLILKILHDFPEOMKJHFHGIFQHKKNLMPNMGQQFHJJLORMIHJHHOHQLFJJDHQJXQOQKIGNENRQGSLIBKJCHJAIL?NEIIF=F>AFCJFHFLLRPHLHKRPCMGPTSRNHKSKICPJBMJILACMBNMMDQIJEHGMCGOHLVRSQPHIEDGA?CQRJHLJNKIKRVTNMSRGRTPQKONSULKJRNEKJIJLJXOLVVVRTOEQKGMCUMQITMTNITIJSLNLIRFLGJPMMEKQQPLWLMTJNHMMJLARMIEHDHHKQAPJJRFFMLLQKQJNOJOPKHMMHHNJPLNLMMJGMMSHHNUGNPTOLMSRQLRRSRLSPRGMKOJD?JIICOI;KAAGFIHFDHHXJPHSPPIOJPHQLKKEOOIKEHKIOHKHGIMJMKQSHCID>C<CJ=HLKJNHOIMKNAD?@OIJMIFJOLQITMJNQJOLKNRQXUSMLMQJKQNNJTLKHQSIPXRKIQLMOK@KLNMMHFMMJJJJJOPKIFKPOMNMOKNIMMNHJMWPOSISLFNGISGJENOGJINMFHMTRRMOMJIFPJQQPHOJQLRKQCNOQTPKHPIIISGRRPUVWVVRWSRUTTOPIIGIHOCLAOHDHLJK?K?@FFGAJ@JDLKMPGMRIIEKRPIMJSTNQOONNFKDRJPMPKNEKHIJEAABACCDCGIJIOIDPAA@GGKMJNOFNMOUNSJILSORZTQOOSQQRVTWVTGOLPNKSROOMOOONNQDPSMJMMQMNOHLSKIRRRQNJKGKHKHPKJRMRPWJIICGIILFNJPOLMKFOUJOHEMLSMJLMLIMPMOJIJGGQPPMFNLNIGOUINKMJMLMRFGSLQWOWOSUSRMZRRMRSPQILFFKHNMJGHLJLHABB@DEHBCMIMMHMLQNMJOLLHSIMOHPQIEUOOHQTQLOQNOQNNOE@FKDIGJGHDLLMEGKIKAIGDJFLPJNPJLELLOSQISRQPPRSPQONSPOQQSRSQNORUPP\IMUNLNOKKNBKCOOOPFSIIOJNJNQKDILMMQHMNMRGSIPJZRNIQIOMSJKJQFRMGOEPRNMJNLFJHLGQQPPLRIJHLJOPKGBGKPJKMMQMPNKCDQSMUNWRSWUYSUQWWZXQPQCEJGKSKMRTFFB@F>BCFDKILLNKKKHGGGPLKFFMMKKQLLUKLKPSRIKQOSTPOMPCFGDA?KHDNFIEKIFJGKFCJJAKDLLPCENLPNHFMPJSRPPPLIJQSOQLPNUIKNTNSSMTRLJWSRMPHOFGJJKU?SMPBFNDOKFLOSHOIMNLBDKMPGOPPPKIMJNOIKJRKOFKJGHFKJLQAGIGKMPMKGNGMDGNONIQULOMPQODLMJKLNIISMPTGKQQVZRXTTSVQTOQWRQNOMKJFHLMSOQMB?LJBGDELHMEELOKMKLJJIILKKHEMHKPJHSFTNOOFPFPQPTQQNNLIHAHBD?AFCJNNEECJJBEQKJKMKGLTOKMHJGPLTSMSQQXTPTWTRSMRNUTNNKOWNSOPYVLNOILNMGKRHHKOINPDIGLKDSEQJEMRSNSTGLRLLKONTUGKIOKOPMLFKJOFQNKJLKKGNPN?FKGPNGKLLOJNKMKSPOPPNQROPPHHJENTNSXOPOXSXTZUYR]QTRQPPSRTRQNORKRUULFL>ICECKHJHGIPTN>NKPROIIMOPQGJQTOOUKKQGOIKMKPGRMNPOFKLKIJPCOFHMKOMJLFKFRLFKOENJOKKQQUHHLPYMMNPITPPTRTLVQVOMSRVVQNDOKMJQNQQXMJKELOOIPCDEGKGOEOILTKNJUHRVQQOGHNROINHHMOMOHGJGCEQLNHMNFIKEMJOPIJMQMPOLEJIMQLJIKMGHPIKQKLJPGGPIHKMUTOQTTOVTMXTSYSQUUSVSQKTRNNMJQOOPCMJIOBHHENHPHLLOPGJMKPMMDMHFMMEPKUUPNKOLPJKDHMJOVYTNVFPPMMHNOEHUPFMIMJGNLOJSJMLPPPJHFNIEKQNLIWLLXHQOOOQRSS[RUMRJOOOJHZORNOVITPMSKPJIHLNRGLNLJMEEIKHPMPGMRKTKKOKPNJEOOQJMJGMLIJNNANLQMKGCJBLKWPLLOJCMNJHPLPLPJMMMFBLNRPRJONLKSKTSZWUXXVTPWQTVQVTJQQRUSWO\JKSKOSIGHPMRNKONOGHGOKKMNUOHIMIGOEJIOLMMPNPPNUOIH>CJDEGG[OZKYQQTROOPOKPRTKPNPJRRV[IVWSNPIHQLNMJWUNTNGSLMLTPUNRWMQPOMSNSNNISQMZSSUTJNJNMMSERENIJLPCDQHFJCIPPMPNQKKLPIITJJJLOMNSHENGMFOHSLEOIICMKEEMJOOJSPGOKRISNGMQISMJLNIENSJMKNIJRNTQNRPSTOPQQWYZWMPJRNRTUNNPTRXNULJQNTEMLQSJRPNLRLMTVMMLKGKRIJKLMOHJNMHNJLIIIJACD:KBFKOSPSYOUTXQPPSJUTXHKJXRRYV`W_PXJKSOJNLKKDOBLPTLNMOOPN[MUOQFNOPOJKNSIUPQXMKMROLNQKIMKKQIHLGKHGOFIJMGJHDHRIKOONTOMKOLNIOPSPRJPHHRPGNICNOEHEFPHJOHMKLONJHRHLIKMLPTOPQIIMKKDKNPRKISRVZRRWX[TRXYZSR\QPJUVRUXTUGLSNTRSJNQNMKMSQRIMOTNTTLDIQSNILNJMOOJONNSJMNLDEAB@H<FHMOYTWTYTUTTOQZPJSPINRTS^UYYXZ\X\UOLOEJSGMDOJPRPNTSNRLOSUQXMPRKRJJNRULNPPWRONNSKJMFKLNIAHJEJJJJGIOTHJNDMHIHGCGRMKFEKNURGGNFOVPENUELLLKJJDFOIRKNCIVKHMMLLKPMLMLGNKMRINISMHMIOHMKTUXQ[VUVWXQSOWUISQQTXVUPV^RPVSPQQTOQPMNPMPQJOTM^RTVOPLNPMNHMPGSLQHOOHIJLIDABED?<@RPLJUFVW^SUUZT\OMSRRVSQSWZU]ZVVYUQNMLGTNMWSNJKMMQLIOUQORKOLLPRMVNKPOQSPUHHLNSTKMOKEGBEFBKFEJGGFDJLIMAKFMPJLLJLKOGNHHLMNSNHOIBJLKPHJOHLHLLJQILIBKPSMDOUDILQQIEOEODPNEONGKEPNKQIHMVVT^U][Z`Y^ZURQOLHUWXLQWSUNLWONOPQOKPKJNNNQLQZZTRPNMPOEKMOMIIYOFQVKRJLFDF<7DNBIAHLIMQQYVW]UV[ZP[VXPVSRTYUT_a_Z[bXVVKMMMNIINKHTQPRMHMILMROOLRSLOQOUSJIOKNLQQ[OMOROFRJPHJFGFKCHLDIJGJKFTLPOOFPNPKFIOJEKCIKMIFHNIHRPJKHOMOGIKKGOKHNDSIJSMCSNNQKNHGFMSHMIONJWHOGPKNTP[Z``_XYSTZUX\TOQKQTSUVQVQNLJTLPSHKIFNNORLPJSX\UUSKKGINRJNKOKPJOJCEBLONKIAC:J?HJJIJPOWVV[SR`ZW^[VPSQOJXWUVY]^[`YVMLMRLKMRSPROPOCRLNTLOQPMPOQMTJWSLMLURJVTVUUQP[WUGKGRGPKHIKBQHGNBFBNHQFOLPRHJJPJLHIMQQHRLHLIKLGIOOKBFNIGMNJLMJKONFPILONJHMLJPMKSHEJFM@HFIMENJOLKSXTYZZ[T_[WU\WXTKRQNUOPWSQYLTNQTHMMSLLGGMNDPJQLNRIOMSKOILLNMIGGOPOPHCEHLL?=E@ODHKMLPSWQSZV\d[\_V^QNTOJJQYY\YZYV\XWPLGJNGOPGGJDHSQIOHOORQIWUHUJUSRNQTOSMVOVHXLTQSQLHKKMFMKKMIIKFNLKFMHQILMPLFMNOKTLKIOFHINNNLBMJKOKKKPJLKMQPPPJHKHPJILPNVMJDHIFOKHKMLMIKOLUJPMKLNUU`]VRU\ZZXVZVU^RQPTMFTMKPNLFICSMHPCMLRQOJLRONRRNKMNIJTHJKQJPHFMLNPLLGMQFB?EADNMLPUPWRV_U[]]ZU]]WSOLKIRRRVW]^aWZPROLMSMOLKSQRKTJNPGNKRZOLROOMOMMWMMLUOMQTW[RHJRSLTGKJHGIGFIMKIFPEEJGPMRIM