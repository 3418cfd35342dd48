P5
256 64
255
VNDDHJNJJCDIOGNKOEKLHGQGHAPGDKIEEBJLOEKDIDMKGPILJIJMIEJINDDCTFJKNLBCLOP\STVWRUYUXSXWWQTTPVRROIWQKMILPKRJLQFLKISNHRNFNKILNMEQCIIRITGEIPJLSOHLNHLLNHGFQNOKTMPKIQMQYQTTTVRWQUUOVNPUQRJTTMSNNJMRQPROHWPIMIMCOTRWKSOVQMGLNJPROTUPWPTPSTWa\]SMLHA?;HBBGDIEKPEIIFKPNKOKLMRNSNPIJMPFLLGKILLNKMIJLSRPFJNLMJHJQKPGNJHMLFEJFIE@HCENJOFHLPIILRMISOOWTRQQNVXXVXZUWQQVLQOSNLLNMKNSMMVNROHNKNRLKNPHJSIJNNQNRIQIKLRFOPINMIGNSJMFGHAMHQMPNIJQSTTQRSUUPVMYOUOUSUNTPMWUPLPPQOQIKDJJKK<LIMNSLURWRTUPRONQJLQHJOOWRUZ^_`\Y`\SQLGJDCG@JHHHJLRHJEIMPLLNOQHFLIJFKIKLKPLKNOOJHEDHNINMIHJKGQBEJLDLMIINMCKIFSKGOGLLFNGJNLEIKLKLGZTUXMUQTR\TRQK[QVMLWKMMGJLLILPUMJJDKIOFNKGSCFIMSMNMJOQGKLOLQIGGDNDMIQAQRIGJNOKFOHOORKIPMTSNXUORTWTOPOPKNUNYJMRNQMWUTKOROUILIKQQKHMKKPNPQSSPSONKOPQULOQPWXW]Z[[]]YVWPMJHIGIFMKNKOOTMPTEHKJLOKPGLHVFJGNKBEYIKKJJLGGLJLDNPIKKKFEJJO?NHJKHJDJDHHHPFLKMMGPMHKPJRPJRSIMYQSNYSMQUZRZVUPPSPMPNOJLNIKSKMVMIKQGPNGLNRSNSHHOHOOLKNJJWLOJHQNLROJKLNLFNMKKIPMIGCKLUPQVONRYUUWS\TVWQTOMPQVUOGOYPPSRLRJUPKMSOKOJKJIMLQRT\NSSOULVRMQNSVRRVRZ_X\]ZYZOPLGGKHIFQPKJURUMPKNGLNGPOTRGQOMJIIMBFHKFJNORFDIJEFONONGGRGGKJLSDLIMKIRDJPIAJFIQFKRIFIMMMQLPOLOMTWQPXQSSLPXZQTORRLKHNHLNMHKTRIDMPLJOLQHNSOPFSIGIKDKQMJIJKLJENLFHKLMHFKIPGLJJMEKIIIJPUM\NUVYUZSJSOPVTZHZKQSSUIHSNEONKQMNPOGKCOOTHMPJQLOPVQLWOQTSTPTNRPPRSU[][`WZSQOMNDHKHHHPRVRRTNNOMQLGCDHSILGPLMDMHMJELI?LNKNJALIJJNKOIHMOFILLPNHKNHGMPGJHNJKOQLSJJDGJJMFNSOOVNRJLXURRPSWNNPNRMOHMMMIKPJAPLHHEIHLIJKHLIMJJMQFIMPMOLRIGKLFJLGMIOKIRGPKMGGLPMEJPHNTPSRPTUQTQOURTYTQXUNOON\LOPTQWNOIJLWXKKJNIOOGMGEGIOSQHTQTRRMROLKWPORVTSWTYXZ[]RUHLCDBGHFIK]PUMUTVSORQOKPOELPNIJOKJGRERKJJHOOEKJNEOJIJCGFFJLIJDBKJFLJLHHQMEOMQHEOKINLNOOLLTUMPSQ[FWVKUWKFNQLINNQKJROPFHGPO@GJHPJIQQJFFGISMONKJPOIQEOJOGLKMHKQPKGJKIGKLNKKHHFIFIERGIOPPMSSSNSTLMQRQSPLUQMRTXJPMTRPOLNRPIMGRKLELNQJKNISOMONQRROLLIPMLLPSCQS\[Y]XXSQIKHGC@CIMOVLTRJTKVJGMNJMLLGKRKEIOCRQJPNQGKLHOLNIPS@LJRLCGKHKJNGIPPLSDJFKJQDLJJMGCKJHIODGQPPOKNOMNKPRQJPMOMQRQPHPKEKMNMHQJLNJHKIJLLMJILIPKPMGNPNMLKNLNLIKMPMOGKDFPMTLLHFPIHGHHMGPKHMGHNPNUKTQRLUKOTVOUXOQPNMPINKWGISOVNFLIJKHGOJIJLDNIUNLGRPRQIOFIGMMJGSUTQORVTTRNUJHBLKKIPTSPVTSRNKENKKFIGEMQOILGNGNJPGJGLINGFIPKKNIIIGFQIJMCIIJKIHIAGKMQMFJPQOHRGJHIDMMOIHIGILOJNRKVMUPLOTLMHOQJFMFKKJKKNLLKKMOOLKMKLLSUNQOKMMMNQHNWHELKLGFMDINLGHNBHMNFIHIIPKLGJHOJLIMTSMQSLQVHPRPLUMFUUJROOOQHYOQGJKLDHEHHGLPNGFSMSRPPOLJSLHIHJKJONINQOPRTSMNK>FBEHDKEGRPTSQSVMFWMNNMPJHWNONHQIILHFEHKGQKKHONJJJHDFHGLIIQHDKJJMGFFFEFIHIHHKLHHLNKILBMMJQXLIIILOONJNLKEQLMNNMHHMJMBMIHGKGPJMHNKRLNMPTHQNNMSNMPKQKMIQIKPOLOJQLKMRHJLMAFLGJLNIFJISTKKUOPQOPPNVOUUPPMWQOUPFKOMPMHVNQHNONQLNOIJNKHPKIOQLGOLLKLPCGIGJ@=EGEPHLRHMMILKOOOKQMOLKNSUYWRRKNIPGGTLFJJMEGNGHLKGJMINKQHFKRMLKILIPNLGGLMNEIJKIBGII?GKLIIOFOHRMONHOGFOFFFFNNNOTNLKROSCGLLOKEIMJFBMLDFJIKIIJRKLMMLRNNSLYVUNPKIJMLJQNOLDQKHMQIFIOOFFKGIMLHRJQRRKNNNRIMGKURVPVPVNSXSHPRLOHSSPLKJXOGLJKMTHONTLDJGIERQOSPNPMMIIMJ?>9G>FJFSMLISGJGGJOVLSHHMIGKJURWPGEKPTBFFMSGHKEKDFMLOPIFEOMKEHHJDHPMJJACGHLPNFFUPGQLJKIPMPINJKKLHJLNHOOHBNPOQIHLLRILLNENTNJMGLCKJKLKFJNIJAPLGOKHRIDHNQHTLNRSPJRIQRLNNQOEHJRLUHQPJOPKGFKLOLJKKIMILTKLJOONKLLLXPOPPRJPRUNJUPPLOKSPBLNPJSFNEHJHKAFMLD>FSSNQNPIHNODEFB9<DA><FHNLKKPKLMPQSQKKQQQQYVQTTSOMGJOODIEHKOOGGLLMKDQIJJJOEFHGIMKLDCKOGILHEDFJILJJNNKCHEM>DKPILROKISPMGMNLIJLMRTOQULQNOMLGHLRJKMG@IJIMGHJTIHLOGEJPLOPRLTUONKIVPMGLSKOKPPNAPFMGRKDNMGIGKGHPRPNGJNKPOKKLMGHJSPQRMSULQLPRNWPJVQGYRSJPQQRGKFPPMMKHIJIASJONPOJSOIQIF@B??GCBGKJJHLRKJSNKGTLIKTYRPONPJJSQLMQKUJKQIORCEPCHQLQENMMHPMCIQHLJNHIROMGJKJKKIMFGJFIGIIRIEJMDKIHHFQSFE>LGLHPIJOQKIPGMOMLMTCKCILGMJLFNHKMKGEJHOKIHRUKIJPOORPNJTOPJOROS@EJDQIMNRTQMPINMJHKQLKIGLKIKOIJSMPOPLOMGSUXORKLPLQTKJOHFLMUPSLXKLPOOKKLQKKMLJQMLNRSKIHAJF=C@?A@EAMGIOPSLNNOHLNMMJUPRSMPJLJWHJBPHMRMINLEQKKLOOGKGFFHLMJLFEFKMIMJJNJIOLHMNGIJLJNGDPKJGJBLKLLIGLFFHIONOMJFRNPPHMENSKGPNQCLFBKGDCMFOGBMPIGLMHMFKEMLNRLKNVPQWRPOEQKNPJMSFKOPLLJPNEERKKPOLILGMGPJNOLQNKFOKKVQRQTRSNVOJIQMJNTLMOJSOKSULRQICLDHOOJQMMJIKLJJBLLGJIOGD;K>ICLPONLIGDMIPOJAQNQMUHKXVMMQKSTLLSKTMICIPOFLEQOMFGKIKKBKCPBHLDLGAIFA?JEFLIBDIIJDGGLMIJKMFJFJGJMOLISJKSKNPKNJHFLNIMLEEHMCEHAILEIDCL?KNEN@PJKQGQRJOOJWPPOQNQLMNOVPSIKRGOFOMDRIKNINHGONIQMCLMMOKNOKNKMFMKRONQTOQMNOXPNLNNMMJILGH@KLMNMJERPFPLPMOVVPSLHLJKLJOKBEGEA>KIJJBPHNHDHHIFNKCDMILNLLKSGFGMJMMNLUTJE@EMKHKIHMPFLQKFFQHJEOHAOJIHJPRKPJCMFPGJHKEONOFDSJDKFH@AGGHLMKGTPJLK?GNECLIFLODEJLHQHICJJOH@GKFQLCLJKRNLRQNPESKFTMHJKTNPKMSPMJNNNPMGCIJKPLPLJJGOPJMNMQOKKLRLLRQGPMQNLGJROPHNLVLSOPLOPMFNLPMLLOIQNJJGWSRTORMLAGAJKBIHKG?GAMGEILEPMIDFDKIAIA9@HHECMOLPKULLNHMRJMLROQNMKOMLELEQIKIOICGFFSMLGNJPCNQFFLDMGGMFMKLDHDKBMOGFFMFOJPKLLPIRVFLJIROOKKKKNKCHDNHBBIE@>CFHKLIKFOCJGFHNMQPRMTNNPRLTRSLKKMMOMNJNJJFPIGMGFMNKCMIMLUNTPQOLIOQIMMSPLFPQDQNMHNIQJONOGLOKLSGLLELWLNKNITLVXRQRKSIKJ?KBDKFHJDIEDB=FKDLUKFEM?GD68B9>IAMJIIKSJHVINJSMHKLPBONKKGFGKGKCKKRFMDAILHPPJJKGRCKKGJDKFLBHMGIUNGKFRNMGGQKFAHGFERKONIJIKMHONTQFGJKLHKJNJGEH?DGKEQBDIFPJIINHMOHMPSMQVNXLRQVNPRTLMOSOJJFMLMLNLFHORMJQNOMDQQQLXWLNPLLVGMLHWQRMNUHIENMRTNPKJNTJEGGNJFHSMOPQRXVUTPPBBG9=HIG??CF@GGDE?DIFJFHDH==96=?@DHCLIFJGJGIQPJNMNLSLIIJIIOFJHOIMKKLGIGBFOJFFHNESGIMJMBJICEBCGIHIQFLJKMJINHJGHGIGGDGKGKMNIOPIFMECNHDIHICHHGFINNIFLFHHIJGIJPNPSLWSQOUTNPQQKSQPIJQLPKEMOEGKMJIJMHSORWXTYGPGNJFQQHKSIJHLNJGNNKJLDIOIKOJNLPLTLTLGOQKODOJMRJPSRZTTRRPJEF?BFEDG?HLFEEEJHKJGJFGC><86D>;=CMCHHLJLNMHNSNOMIDKKHMJPNMKFLJFJOKDKMJJPJOLIPHOCKGEM?GMHLKNPMIOMOKHMOMGEILHPLKLOHFLOGGHFKJHJPHNIIGLMIDDHCFJKDJJEFKELJKMBKGQRJEJMKQSMQCQTMQNQRMPKGAJPHNNDIHKEMGNKIEWONMKPPNXOPRRKNIPHKPIMKNIPQKQRKJNNOJHLJPPRPIMQJFRARILSYRQZNOJIJD@CDEGINLEPMMRIFDNIKHLA>?C7?9<?ACHLORJPOLOBCQFFLNGHILLKHIKGHKNIGMMNHCNMMNECDDMIJGEMOIGAPPJLNHFFJNEHLMFBMMCNIGFHHKOOHMPTMKPRGPFGFGDHLFJBJHFJEDBIDGGLJDRSLNJNRORPTMMRILSLUQTORKKPLJIMKGIHCHJCEGOMHMRNMORMLEGOKMOKBSKJOQPLLKJFGGLSNRTRPNPNUUFNQINMHLIMLSSWWZPNSONLCFF@B=KMIGLNKEJQLGICCJKC==?C7=BI@>QMPKOPSKOHPKHKDRFMJDHKDRGJFIKMKEAGMGDJFLBLGFIGIIJKNINMJJKDJGJISSHHJGNLOLEILBLKOLPIN?HKDHKLIMLRNJFJIOAEKHPBLJJIHDIEFAQHPLKJGQMNNTUOWVKJQMQJMGMMHKKQEELFFMPOJIILQPHQOIWPMRTTFMGQJFLDQIGKIKPEQBHOMOPTMRJNKPAOIMNKMDMRINNPTYPTMMUHKHDHDICLHLOIDMOLLJMEJMJEABF?<<?CCJFMINOMMSGQHPJQLLHOVNJSMHFMOLGKJIONLMKGIHLAHMNKJHEJGFVKHOLKHKGGHLIGQIIINGGIKMLJKKINJFEKGHJEQMDJLPIAKKFHIKCKKFMFHJC@OGIEOIMLQVXMQRNLOQQPROLRPOMLOLEQKINLPKFFIKJDIMRKLTOJXUKSKOLSMOLNLEKFFOMGHJLQNOIQPPNMDNMMLRPIPOMMBQPNOSSNDVIC@FGEMEGLLMQJQPLQHUJMIMBHSROFGCGGEFIFIOLNJMGIPOLGMKMNF@LGPOKLHOVMKLFMKLGJEDLGGRIHHNDLDILDEBKKICHJOHBN?KIHLJGQLJQHLQHQHPERGBEKKKILLMBKLHLKGLGDGFEGJFKHHIDMHLJNNQMMVSQNRWZWPTQPIFHKKPJCNKEFDMNGKELLOQWLQLHOPSRRRLOQYGTMHOFNJKJEJNLKNQTKLNNLJOPHIHOQNOKNOMMSPSSTHJNACEJVHKRLHSRQROVOKGJRLORJOLMOOIGLLGFLIENNKOVHPIJPSNVJBKHMDLLJGCOOIJBFOIHCHKMKJNNCEHDIM@JKJKIMFIPPJLNPOHPEJQH@SLLGKGJFROMMHLMNDGPIFOIJEHOGGGLFICELLEEQEILKSNRTOPPNQQOPKPQRNSKLMOJNMLIDKHIJMGQMKGMSFLMJKMSTOHMPGKMJTPJHMJKGHPGJIEMNTKLDIMLPPPEIMXNPHSIKPGPVTQWKNMIJBFIMOOHGNKTSTQWVOOMLTRMSYQYRQOOQNPEHIEJHFDHEMMPRIHQLJLKJLHMGIJ@LQGKKFNKHEN@DHG?QIJKFIJEKPGQNGFOMEKKIMMKNIONHOPCLEGQPHELKMHLNNGFLGNHJLSOLJJJJKIAHDHNELACNLLPJUGKINMKWJTUONOPLMNKLTQOILLGHOJIHPKKKNKJTMYLPOOMOUDKMMHINKJLCJKEKARGFJFOHLKNJLLMFEOLGMGIJIQFKPKJPGNF@LKKJMXPQPPNUYYPVONRJRXJMPVTZVMROSO>HIINKHLJLPRFQHKNJGJDKLMNLGJKJOJIKNSLMGDJMTM@ANJEGGKPRKKHFHDKKGKGAEGPKCKIEKOJMJMIHILLLLPGKDJKNIGJHQEINDJIKBHJFHMBKKJJGLHNKIMNLTUUSWOTUQOORJIKHDNNJNHNLEDKTJKHCALIPGQNITJINTITMSEQPJHKLINJJKLFBJKLGJKMTVQMPJMKGOKKHLNKOLPNGLCFHKJJJDLMWU[TWQXTTQNMROPVUSX[QU^WWIK@KFFAEBJJLGMOKOOQORIFTMFEJGGMHFHK@DJJGMGGILI?BKFELDMGRIIKKMGDGNHNIFJIKIMLPMOIKPLIGNJFHHKIMHHICHKIBLGIIEIJEJPIJGKAMHJOJNGOLMLOFLWMRPTOPLUOQNSOLJQHNLERNNKKPDMKLKGKJUJQQSNKMNUJSNFFIDIIJCBJDI?IDKHHIIHFQGNJHGKGHFIPOPONNMKUPSJHMBHQQPQX[SUXRZRRRS\UWYQOWUPSZ[RTOOHLIFGKKOKMMRLNJJMGNNDIOKCKOKOEJNMLMCGJIEIKHFJQMKKJ>KLNEJLLKJLEHEGMGMIKIKLQKPIJMPNHHOLKIOMLLFINGFHG@LEMNMKGLFHJA?FLJELKKHFKMNKNVRMPLXISRPOJQTTQYELDMITMMFIBNKMIHPGNINSUMQPRYQXIHJIORFGLFGLKIGJHKKFIKILDGIFKPJHODQNJOHQJMMFPKGIOJKNHN_LSUUQPZTVZVRLOVQVOKTQXSVVRXQGOHLIMBHGLMDJHISHLBMMOKOLKMHEKJGDKKHGJEEQFGJEKGFOGCFHEGFIMHLGQOIGPFKLEQIDQKIFGAILBJIGJHFILJLIDJPEHQKMGJOHQBMGQILFNEBMLJEFOHOHNLJNKTSWPSLTQKSNOQSKJEJMIGSOPHOGJFNOMMMSQWPNLQMTPILNESHEIDFDDHDLGILBHLKNJMNHHLMJLLRKGJGJEBFEKJLGELIFRDMLTNUWSTMWMQUQWVV]VXX]RWWYQSPKJQGHLBIOOMLJEKLHKLCPLGOFPPIGLIMGOKCIEMFFKRKMQCKDMOKMQFAROJDKRPNGKHLQMJHHIKMKMMGJLFOLKIFLIFDELMJGJILOKGMMPCKHKIIGIIDKMPCGFLWHTWKVPMRQRGRMHQMQONIJHHKMMCLKHJJIIJSOHR@QUPMSNRTSQRLJLOKENGDNGBEDLAEEFJIHHJGCOLMOOFGKLMJBEBALLIOJLOPDLKLEJWPUIJPLKVRNX]\[WWVT[VVUNXTGLLLKRIJEJPSKIJO@TNARLHJGHFIHHGDJOENMKMCHKLJNMJFKITGJHCEMEEACMJIJFMNQOQGJ\JNFGJMQFKGGGLCHDKFDMEKKKJLGNHQDCJCDOBEOBQIFIDHPLROTSJNQTNROONMKPOFLORNSIGKPESPRLIHOLKPHQMJPOUXLORMIRMOGFGIHJM@HGKCEHI@NFGFLMGEDJJHNKONJLNINMCKIKHNJKHQGKLHDDGSPJMENNXTZU\[`Y\]RYTXXZ^WPRTGRKLKJOKLSPKGGLMKKCMLELGNLEFILKJMFGGJMQJHGFNELNOMPEJGIALOJGEKNJIFNLMKJFLIHIMOKIRNDIINOEINEKBOGJKIGFJLKKJHHNLNMKHFE@MCDMFGKGKTHSOPNHSLHBNLKLQPDFKNNNHLPORNKHOPLOSLMOUVNWOPOMSKNPPMKLEDKLBCIEA>AIHJG@LOPLBSLGJHNPKTNQCMJIMKICJKQYLGCJHGPMIHEGGLOS^TdZ[bUYZ[ZVUWZWPXSOIQIQKMKHHOKLNPHJPLKLIFHBOIDINMKNGMKJDMNOJOOQHJEKFFHHHMI@KKNKKMDKNSNHPNTFMEKLMNJIIBIJFEJHIKEDIJSNQHDKKGNEEFIN;IHDGEJKJFLINKKMUOPNMOSVOQHENPEMPPKGRULMONJLRPMRQONLGHOWWRJUFPMIPJJKNIBAI@JQGBDJQFMCFMIMFEKKHGHQPEGIHBLLHOQNKUGKFKCGGFNIHMEKNGOVX`^Zc]X[Y^ZXXYX\TSZQQXLKNMGJCFNPEFMMFNMNUIOPGIHKEHNHFILJJLMKBKGFKNJJLKKJHKNJINNGJKAIBJHPGKGLHFIHNQEMMOIOJLOONQLMJHKOMLMMGHLKIGCHHGJHEGDFKMOHNLNPKJNONKINOJIODOGFINFMIMPKLRGPSOLQNJTRHPQMYMPQNMMLQLNOLEDEDHHC@GOFDEFJKBEFIDNKKPONADFKIGBQJFLKQLJJNINFEFTPIHOKNU]_V]`ZeZX`ZX]UTYOY^ZWTNTIDMLIGMKIJLHLFPGJMNJNQKHHMMGJPLOLKOLJOIINFBMJMHKINOEKKLKOQPHKLPQGNKPLSMEPPIJJAI@GINGGJHKBDNFMNILEKOEODOGMEKEDGLDKFDMSIEKPIGPINOOPFJJTQHIGAJLQKGJPRKTLOMNNMOPMOSVRSNLJNUSFJPROVIAHFHMACB>DKMDFLMJBCGJLPHLHHDLLCJBMFGHEHJNJGRKLGNQDIFGGJMLRPZZ]W`W]_]YV^[S\\`UU[LTMOKPKJHREPJGJSGNNJKLIESMKGNKJDMOJEKHKDIIFIMNHDMPHHILOGHLFGMPFHENMHKMLKLMPKPQIJEHDLGUGKJMJGHJLGVPHFMFDKLIHNEIGHHGIIGKJIMDLHLOHKQPNKJOOGRMIQMSJONMFMOTNSRNVSNQLTMMQNHLRNPSPKPQMIFPHGFKNJIJIHHAFBCNKMFRPHLPFLLHMNJHMOIP?HMHNCINQLIRKJIOUINPQUZ]Z[V_]]\_Z^XUZVTYPYSQLJQFULLNHRIKIKFOJPMJXFLKCFNTPGQLLIHTNPGIKRQIBGRMFIHHHIHNPMMLKEDKOCQPHHTLIMKMPMKMLEIJ@@HJGFNIOIJJNLJFI?AEJDHHEAD@QBEEMJGLHJLNOPOGLIOLIMLQSEJWQOKPLIIUWLOROSLMKJDYRMOTOSQUMIJPMQABPHKKHEGIELMFJIOOAHLIHHJHONKLLMTRHNJDGHMFQRNJJNNNHMGPOORPQU[VW[Z^[SWYXSWQ\_UT[\VQRHRDQJLNOMPOGMDOEJVQFQKNKHKGDMJILINHLJBFPMHFJPFSKOFMOIKLMEKOLNKJHJMGKOMOMMJN@HCOIJHJJINGHJOIIDQLJLNFQGLGKGKFGD?DBCJJHHKFJKJQIPHRPMMNPKJRDEOHVQKNVQFRNLSMUJMSPLTRNRREHQJKPJKLMRCOIGNNGLLE@@DFDJFGBHMKJNUQFPFTPRJKIONMFODHSHKLWJSLJG>EHJKLR]YNYT_RZ\TYWZTWM]Y]U]ROPKKDKMSQLRMJNEKGPNKKPHFJIQLLMNJDQLNCMMNGOFLKLKMRDGJLLGHMIDJKGMFFRQGOLOQJLFRJCFOLFMFHOGEKINKDGEKJBNGLGIJJFOFHHFDAB??HIGFHFFPHHGFPFKCQJMPOLNLRVLKMMQPMLSSOJOUQRNEVPPMMIJMERMGKKLONNOJEJNJLHHCOCICCHJDOLKCLEKJOHIQOIQAGNJOUQSTMWQRMONIAEJIRRWRSXQW\QVPQMMKPNQ`\\WKZOHNPLKKMCIINKJHEKLHFJMEIKAIGGKMKNDGGPLGGPLODIECJCMOLUHOIJOOQIKNMKLGRGLIJKHPOEONOGLHGJLGFKLHLGEKTKDNIDMJIEBNA?IBF?EL?RDJFHGPKMRJJMNOKOBJLJJMHLLOPSQKNLNLVQUOSPPSKLWRMKKSHPHMHKKLJGOLFCQJKLHMEFFMLH@FJLFDHFGPTNRMHONLLLHPISQU\YVVFHAFF@JIIWQU[QT\SRWGUOJPMQTX\VQUVKLIUJUNLUMGKJMOOHHIIGGPLMMHILIIFJLJCPJHMSFIOFCCJMGKLMHMHJCSHFKSOKJQRLNSNNHNKMFBMHEDLLENKIJFJIIHMFDLJTIGKEEKEKCDLDDFHKHFJHLKELIHIKGMIKJNRMONMLIPQQPHKUONNSPJJRLQRPSKLOOOKNHMQPMJLKMIHGLHFGELLGFHIHHFLSJNONIKNEPFPQPOMKKJRTUXTYW[MFAJ@?FENXUKYRQXUUSGKMLJVXXT]_MOGKHGNIHKGQCLGIPNJONKJIMHMINIPIMIKEKHDKGJFISFLIJORKLLJJFJOJMJJOONELKKSNMMIHKOPSLLHLFJHJRJNPLLIOLSJEG@JCIKJMGG?DJIILB;HBIHEFDFMIHJKLLHKPFOLHJQNRNHPNQLFWMLOUOWTNKUROLSFHPYKKONKJIGJRJNIGQMMI?L@FKHPHGMJJGGJGIMHOJTERPRPUQQVVR\ZSQYOGDA;@DAHRUUYOOXVV[QHOITRPXSVSNJRKMSRKJMOKTJKKPEKRLPNOJJELKLNKKOOJPRLHFIKOIOKDGHIMJFMKQNBJJJGJKCRIHQHOBNQMNLCPNLCKJJKNQLPIBJILNNIIILLHIMOLHHGDQ@>N@FLGEMLQEKFJHIJKSGLEGGJMNQMKQJSTLRLSJRMQTIMOFNJIILEGKQOOMMELMOIQGPJHNIJLPDHDCHHOIINJQJLSNKJIMKPQJLOYTSTXR]VSZZOFH@B?>CTYXVX`POGNXNLQMNSTT]RXPMSSPEMROJRGGGJOMJJSRMJIENMPEHKKILOJEJHHDNIPOINGLINLLLMFOSQKLNOJITHKMBTPPPJIQFGKOLKGMRKDOJJGOPHPSKJNNKHDHFJEIBOFJKEECEFGIMGOHGCNILIMNJKNLINPLNBIOPLNQQLRPSLPIRRFPJFKIQPIFTLHHKOLQLPMNPMLLQMGICKHJKFJGGLIRJLOIHUJPEFNKQRNQORPTRYZWPIKF>@=CGITV^MRVVLTQJMPLQRRQVSPOKKMFHJHKNKHMLLINEROJLJNGGELFLNIKOMMIGIGLRDFNHJEKHJFEJQJKIJJMMQQNPLOJQLSQKGPRKHNJIOINJHNKHPRPPPPGLRMFEKGJNHDE@HFCMHKEGBEFHIPMHGGKHIUNLOMMKRPLJKHNOPNHRQLOLOINLEHKSLOIGGPKLHEJHGEKOGINIIORPJLNGIPLCIQIKJINPFLKOSJOOOUQNQQQUYWRURVSUME@CC<@NQUW\XUWIKTQNUPRKPQRSUQROOJOHHNLRIMIOXNOIJJINKHOPEQMNOLHFLONNINMMJGLLOKLAGHKFJJJPOPMHPPFMNGGNNPOLERMHJRJDIOMIOHJQTLOMJKRQFKNFUSKNPGNIELIKJHEECFFHHJNPJDHDKLOJPJLEJULPOPOPOTOJRIOKOMPINJLFOOHENFQFMKPPIJLSKOJRPOOL=IMCJKS?LHMGGDLKNQHMMHORORTQP]RUPTPWTSURSGGIDJKJRO\WXTZXOOKPNLMJLUSOTFYKJKJHQNGHJMMSSLKEHJOLHEDNPDKEFGEHIGHL=LGHIGPIMEIQDLGMDFPIOEIKLGVNFNKPGIKMQLHJITIHNRCJKIIPWGWMLLQHPKGQPKKMJIOGHHFIHEA?ILHDBGFIFKJIDIKLPIJIWLGNJNLOJMLJOLLQHLSKEMKJMMEUKQGOHMKMJKNKDQKMPLMKUJNFLHJGJMJHHIMNLHMJPOKHTLPWLRUXQRQQTYROFKBJMAJKKQ\WW\RTLPKMIJNGLTENKRNOQMQIHPDLNLPIUHHKHNLGMBGKLLKNGJICGLJGFIPHLLNLFNPHTJGHIHHNGDILLNFNPQMQRHHSJLGPGJOOHFONVMNOMATFOQNCRKKQIIMGKJVFGNCSOIDJEFECCJKIJNLHJHJJRKMGPPAMSRXRGJLMMOOPQVFKJRRJJMKLPNDCHCGOQJJNPHGELOOKQLLLHMPEIRQFHQHJKPMGNQTPLPOTPUUUTNQTTWTMMODFIMHPP\RNOQLNFLJCJBJEJWOQKOPWJRMKNOHHLXMPLTNNJRPKHNNM@KJORJQMJOIOJJIMKGHNOIHORRDHIOGKLSIMJIJJJRHGROMMOJKLNYNIOLJMPMSMSNOINLQQSPPQPNOJPOG?GGNLJHIFGJMIIDG?FDMCJGJOPMCRLKLIMNNROKPLPGMHLNKTKMNQNMEIMUPIKNMLPVOHHKOKQGKVKJG>LNNOLJNNKHINQHQMOEMDPNYUSXWWXQQ[TUWPGMJGKIDHTVWZWWMTMMKHDFMMFHKNNVIVNLNQKNJNMKNNELSMLHHKOHMLILMOPIJOSKJMCIKIBMHMNPCKMLKNMMIMMFJJKIKGLNRVGOIILPKRLIMLMNRMNYSKRSTJUOQPHOSIRLOSJKKLEIKLKNHKJNFKDDGOHEHIMEOIQDILRPPOLGPMJFMGOLKOBHIYNJNLPLPHKUJFKPIUJKEHE?UKSHFMJLINDKIIOMNFMHGHLGHRRRQSQNPNVVYUZWRRVWMRPJDGGICLT[ZXTQOTKFGBFMADJFLMJLNFLOOPMKPPMJHLQHOOFKPMLLRJJJFLKGHOIJJCJNLOGMIIFLIJIFPCEGMGMKHGFKKMJJNTJVMPFJPILOONNSKPPPSMLSSMQNOZGNLMTNMFOIOMSHHNSHHFKNKPHMJJIGKGPPFNDIOMOFKNLPTOQGQJRLRLIKLKLJMDULIIMHRCOQOHILSLKIQPMNNKHMRJNVWWKFKKKJLHRPLKNNGMXWUVPPUPUVTSYPUQLQFKDIFNUU[X[URSFKFBGFIGNMLEOQONOQHHLFMNHJKOMELQINMFLMFKMLJMOQIHJKGILGLGJHNHLCIKOIELJMJLMMNHKMFJIJRRINGMMMMOJLSPNSRPSKSGTNWLLPUQSRUHMQKMYMQLQMIMRJ?KGKIMGDEJ@MLEGPEGOPRHDKMTLNINMNHOHOGOCMPVLQHOMHOSIMIKOIDJMQJJKQKMPENKMNPQPLHONHKUMQHIHLIKJORTXRQOXZWT[`VOWXOXJILRJCNJKWQ\UVZPRDAFMDIGONILTJFQHOOJHRNMIKFHILKLPIIOKFJMMJMKIHHLKOGOJMBOMELKJGIDWLK>MNTMIHKMGIMMLJKIQIMNKPINNSPKHOOMQNRQJPQRVPRQVTTPEPKJHQJNLIIGOQOIHKACEMEHHNAHINAFQKJPNHMNGFSNJNHLLILLDNMQMLKNPNJISVOHSPLINNFLORHLKOMOIQGPSKMJKIMLXLHLGMKEMOQRSYUURRaTUQRTTNNXKMRMOJKQQWX^__RTNMPEE?FGMLIGGJUSLHHJKEJOKSJDJMNGKLMFOIHKPNMNKQJKKNGJKIIEJPHHILNLIDCHMNLPUGMBLSMJJIMFMMKQMPQMJUPPRKRKUYNVRTKUVVTSVVQOIROOQKIJKPOMLKREGPIJIPEHIIINLNRPNPBOOJOLPGIPGCQGNOIJDRDKMJNMQSOQJNNQPNOJLKJLMPLSQRNSKUTTJJTMLMPNQRRKPHHL\MJQRMUXTTONUMOPIQRPNPLNHJNKWV\XZ]TVJLCBGMOIGBCDDNBINQIMLIPHKGLKJLJHHNMJOHMPEMJIFNMMFPEJIELMGAIGHNOPCTKNHOMELGKHIGKLGGHNMLPJPSFKKTOJJSPMUOMXQNQPWGPMPTRUPQUIKUONLIJKKHLJMMMTFJLKQLINOKFJJBNRKKMQTHHLJJSNTGOSPOOPNOQTPPMNWKTIKOQPPPRFMLUONLLJNJQTMOPMNMRGTNLJNQJTENFQPPNRVROQIIMFORLTNKBMNGHRW[VX_]YYNEAMGCDFEB=EBHOGHKDMNQQCMHSGHNJNI=JLPKJRGFIMOIHPENNMJGKKMJJNIMPKIOODMJDRHOMJKJBMMMHNNOUNSMQOOERUQTMPWPVTWQQQVLTVRKTMMMRPNPRQFLGQNOGMIGMJKSOMJLPOGSOMLLHPQKHJPZLSRRJHMKLQEEHJNJSMOPKMJSNQQQUUTOORWMOMMUSPSLRTPMQIQTPOFPMOUQJPONSNMORWSMOJDGHKHBMKRHTTSGUOQSPRTUXSQLI@JDB?@5G>:ACDCFDPPNFQMKLGNMEPIQLHDHGNLCNERLICNQKIBOEENGCIJDJPHJKJMIHMLLNLKKKVNKEMNPGJPJNKLMQNTORRSRSNSTUUXYSUTTTLSOPMRMIPPLJKKLNCSRIOJIHPQJMFKMGMKITLIJJIUORMAGIKEHHFCQENMMILQOWPUWRSURTNOMKSSRPMLRKUQOQOLSLKLLNMIQNKHSGLKIUORL]UMSPMOLIOGJIEOOSJJQNOTSXR]RXQQNIA@EC::77BA@CHJLKHJOFKMQFKLJFKLQMIMGLLFLHGGMINGGHLMOKIJNHELFLDLLENMGKMEMIQLIOIGJFGNUOMJPQKLRNRQSQOQZPPUWWYROLWNUOQWGTLLUPKKOMJRJMOLIGBMQEKFLOHLQOHMMJMMPKPRDMMOILJTKGOLJIQLPNLSXQUUHSPXSMPSOVKOSPMSNVSXLJMQVTOIPQNMPMTIFGMGKOUKQQNQQTJMEPHFGQJXILRPPSOT[YVU]XRMKGACHJ>DD7?<<DDEMKHEGRGKJKJJNSGRFORRLKDPNPLTISHQFRJINHUEECNNHHMFSFFKRJOTHKHIMIPDNFPLIOPNJJ^YYQSONKXUUW]PZW_SVSRTOXOUPMPPHUITNJONNOECOLOTJOKJKQLTIJDJILKLOMNNIMIGQLGILOINKIIMKDROQJNTRYVXSXQOORNKOTPSYQMRXOOMQVLOMNOKOJMMMJFKQJJSRLVLULPMLJGMJGKUVKMMTRMWXWYXTUQNAC;CJD?C>;<:=>EEGLFENMFRLGMSQKPKPHIQQROIELHJPLOQKQGMGAJNFK;KPNLHLIFHGOPMFOOHJODHHEOLIHGKDRKMMQJRMUPURSRYU^ZVQXMPQKVRTNLQDLMVOPILKGMJOLILOKJHFKKJPKJOKCJHRNMNJLOKKPLLFIPIWIMLODRFIPQIPYLJQOTVPPMPOPQMNWSSRTPSUOPRLNSGMJKOJPJUHILNROMPUUKMJEFIPMMSSRXTRIUP]TQ^ONXGEAKDH@?@=:9:AF:GPQGNLONROHKGQJMONIIJOKLJHOMOLEMIMOORGEICIHNMPNGLLGOPJKOOIQNLLKMKGFLTPQQSNMNJITLZTVSUZUVVQXZUUVZPOXVPQSSPQPJJIKJDLMQMOQRIKHDSLNJJQRIJNJNLLOLOMLHNHKJGHSJDKGSJLLOTXKQPPRTYUNOYVRSZPPLYRR[MSXNNKSNOHOKNJKOHTMLHOJLIMGLPWMOIKGMHHDQPJWSRUSUVXUQZaTVOCA@@DH=EAC<A?BFHDCLNSLKMKHHHLPHKQLHMKHQOPFMFKOMMKKHLHLJDMGDHIOOENJCONLJENGKLJPLPOKNBSJJJOQQLTOQQWWPQS[XSWRRTVVTRSQWKNQTVUKILMKPMKKMMRGISJCNHJPQSLPUJKGUNPKIJLMJSKEKIKJINNGULLLLMTPNVQSPQRTYMJSOWTXQTTOTMVWSLPUTNQRRNTONJNMNKULONQP_SRULVMJKJPKT\UQWOYXWTPXW_ZXPMLAA=H?AG?FBC=J@HHIJMNQQ