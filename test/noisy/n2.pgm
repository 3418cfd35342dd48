P5
256 64
255
LNIMTNIHOLINQKOKLKRBHOMKLHFQJONQKJJMPIIMQUX[VPKTQOFBJDGIHOLEQKMSTNESOTRQUPSUSVXPUY[UM\TMWMTNOMTHSMMGOOKCOPJOHNJONGPNNNKNKMKLMKKMMLLEIKHONOIPJKHKLPKOHFKNKKPVKQSORQTMU]SPQRSVPJDPPOKPNOVVPQLTGQTQQQJQOSKNNNNPIOULOQMOOPSLOLJKORMOJJOTNIJLRHJRPKMEIMQLJHLDSFHPOOJIPLPKLQLJLGHJDDMIKLRNMSQUGKNSQSPMVQOLOIRONRTOKVHPNPKFEMH>NIPMHNPENMLWL[WUQRUVPXOQVSZOYPRRRTMUORMJNLPKGEPFK?GP@JPLMKHRTFGRKTLMFPPMEQKNYJHOJIOKOKILHJHHFJNOJSRNORRSUOWTWUVRRRKSRKQVLLUONXTOYQWQSNLHKJTISLNPORRLNQKFNOTSPIPQSSNTQPNIOMMPLKMQJLKSENQRQPLQVERNLPEKUPOCMIEJQPLADHEI=@KNIMIQQQLSILRYSXXQMQORHFHFOLMXRRTHIHJCDGFNKCJNLGKNOLFJUSVTPNTMYWVYTWSXNRQUNIKOLMOJRKQTHHPJJNNIKNJNDIRMHKLNPNJRQJJNHHNJMNNKKNGGCMPEDMJFDNMRPOVMQVQIPPRVNMTNPZQQRWQPRSSQNMPOKLOLKMRGLN\ILOIQOIOIUNJWVOJTMLNPOLGLHMOQISUHQNMQIRQOOINMPMMJLDQJLKKNJLRTLKIJMHFDGEEB<C=BHKAMOQLKOQJWZ_SRSRMJFDGMOOQX[NRTHFBEHAKLMQRFIAKBMPNORRUMTRQP[QTNQQXLUUTPOUOKPQJSLJKMFKJMOOLISNPELJGOQFNHQKJPLQPMORJFPLLLGLGUKIDOBBGOHDJMVJXQNSUYRSQPOROSQLQNQRSNPRUMOQOLMMRMJKRQLUROUKLKNJNKLLINKMNLEKILONNQRQJNMQHLRQJFSLLLIJMJJRKIHMMJPLJPGTODPCNHGPIFHCAGAG@HGKGKIKGTQNRLU[ZYTQKJKL@FKRWQPPOHIMAJDDJEJNQPTKJJOGKOSZZMQNWUSULXRTTQSQRZPQNKJQLHPGFKEKGLHQEGHPL>JMFMOSPTNEGKROLOJJSGLOJJINJLLKMHEKKJSLJQUQVIONRQPQUVTQPUYYPPMTPRUPJWRQIOINKNPNOMIOHLGJKRLLKPOKOKDLPELLMQEOJVLGMOEMOKTLLUJLKPKJHQOPMPNRPPNLJKOGRPRHSNNI>DC=B:AHEHEKNSOKNNSVWVWTXQQIOQIHKIJJHOPSKGJDADFHJGJCMNRJNNJFNTSDMOQMWNWMZTVJKTLLGRLHNJPLLHJRKPPKRDIHNLIIJNKUINMSPPJFILMOLINRGNHNKONLMFFHLMIIRPOLOKRPNNTUNNTLZSRSVSYKLXMPUXUTSUPNUSTKMHSORPQEIKOPINMRLQOKMSYLIIMLTMJHMTNNLSHPNMPNNLMOKILJNMNKNNQKPHJHQKDRHGFNMLKHLEE8E;HEE@LMQOICNRPSWSZTZOQPGJDB?CMLRPOOGMEC@GH@?CFNHLGEIKSHOQJNNUGPUVTSVPNTMMSNJMFPEOMOELMBJHFHMUGQIJKGINSOIQINKKKMQGMPGOOLLHMLOMKLMKMLIEHNNFIRKIOKRTOQP\OJUIUPUOMSWISRHMMPQONNOINHJQJLKJOKQOMJXIKOFGJKMFNLLNOLLOLHOONGJSNIPLOPMOSOPTNVJPLGDFIHMRJQRTMGPJOLKPIEGBCAAEEBFFGLFIIGKKOQVRPTMSMHCJBACDMMLPOEDFCCE@DCHFFMHOPUOLRIPPSPPQSPRMSMQJLRHKTTMLUMPJEJHDLOHPEOMLDQSQKPFRQMTLOMOLNRJPJOPNLOSHHQOLKIMIPNAEBJMIFINIQGLIQNNVON^NQQTW^QUNQRXMNLNKLOISLMNKNNHSHRSJLQCILMQNJPMKOMPNLJQGKFKZNKMMPSKJJOMNHOIJMMEMLRHJSMPQHJNMPLMKLMLNJIDIAICAEFERJFIELDKNMKJRVNUSILBFH<<@EHYNMHKICC@@F=FEOMIMLEOPTRNSNMNSQLTHKURSOMYOOGELLIFHRLLHJEINNOONMIKPNEOWQJUURUXLPRNHFKFISIMIRELLDQNIHHJKMOJOJPMJNKPOUVJSZPRLLQNOOUNNPGTNTNOTMMSQLJNRLPLHMQUIMPOOLKQIPMMHGLQTHNQHJOOLLMHNORITJKNPPJEMIUJKGNRPGOQKKJKFPEKKQQPMLFKOGPDAHCJENGDK@JHHKMOHNMMGEI<CC7C9EQMPNIGIAGDADL=EDQMHNEKMLKTNOOOIQNHORNQUPLJCPKJGKDEJMKJIIHNCLIMUPMPKPGRKGTSHRNFSOIRGMLFQGMSOJKHTIMINPLHJKFFNQRJLFIMLLPPKOTTQ\NHTLUSOSTVQQLVRTQWTRJQSLOMKMJFIPPQCRIOEGMKHPSUIMQEQHQQNMOMQFLKRNMMLQNNONKKPINNYNTGOHMKOQKPLOSNIMLMIIFLBEDECDTNLFEGCJNQKMJGBEH;A=ADGDRKMNOM=IB@@>CJ>BGGFJINILNKCPMNULLJJNNMOTTONKIEIDUGLKMHNIRAHIJONKMKMDOORMPNMLMREELMMLHHONQGKENPIMFJJSMRMMMNIGHFIGIKFUNMPQQOKKOMVTQLULPISNLPSNNOSKKOPRILPTERQNKKOJKJQQKOKGPPLMNMMQSQNQLPMGRKHLKJHIVMEOQNLKOKGOHHLELJLRNHPGGGNKKNJHIJEHCKLPJNFFF@BKLQRKGKFFBB@9D?BEMTOINPBF=I?:FEJ?LMMOKMFVKMLOMNQKLSOQRNSQIESKJIMJFMGEEHBKDMJLHTKLQMPJRHMQSKPHIJLSPMNQPKWKLHRMGPIMFHKQNOLKNFJIIKJOIJLLSJQMRMRXVNKQWQOULMKJQVMOMQSKVRNKOJLNGQNKGGNPCNIHPIPIJJQOPOPNRLSNNLVGNKIKORMNGGKLMLJHMTMPMHLLRNSLRIKPRHKJMIHNCKRCHDGCEHJGDDEBGKGFJEGHDGHHB@FCBHJLJKI@AB?>E?@FIIJDDMJNMOOOJOJIINPKKOIJIRJIIDKJEDAKJHISKFNKRQJFHJNNJQUKUORSOQNQPMTROOTFPINPPGRJOLFLTNPUJKIDKJDLPGJQPQDMPWPQORRKQNQQPKSKSHPKNMLROMPOJOEPDKBLTKLOLLQQOMPQIRNJHFNSLNKJMKQHMOMGRLJHMTJKKJHNJLOOQLMHIOOQFEGKQMINFKFKOMNLKDLFDHHIAGHFDEJEGHHK@EKGFJHCJMIJFEMLFG<?E=FAFILKNEKJTEJXNMGMMIKWDLGFOJHMFGHCDAEAHAGFFPMGLHNECHMNENFPOPLWSYJTQFDMOQQLKMONLHMIKMPMOEMEFJIERMNNPLQECMNNRRIOGQPLOVQPQKSSMNQNVONKHNPRNONXNLGNPJQSQIELJONVNNLKJKLLQPOJMPQJIHHGPKKROKMEHKLIFLLOLWQQLLLFQKQPRKQQOKKFMJGTMKLJHIHQBEB@ECB?DCFDGEHGEHKBFKLDMHHMDCEB=>BHCJMREKJURRAJMLRMJJNMEOIGKHMMICARKDEBBMRDKFFJJOGORKGORJNXOSMPKUKMKMMIJONJUKQNPLGHIRIFMNHLQMBMJDJJHJVIJLOSRPIQQRHKNLOONLQRMPSGLULMRKKJGOMOPJJNNLRNMTMQNOKINSNNKLOEETPONQHLJPPPLHSKSHMQXRJEDQNMILNPHJEFQJTMHPFKIMMIRNNQLUNONLKMFLH>?8><?;?K@IEOI?LLEGBFLHJOHDAEEI>GKFPLOOSFQWHGROIJMNLJFLMKOIEN>KIJFFFMFDHLEKG@GGJGLMQPKNUYLT]\NSROQQNPNKHWNPHKGPNPDPOOLLLPNPJGQLFLLKKLJMCTIIIMRRXIJRMQKJQTRHOKSQRSQQPHIONFKMSKNIOIPMLKJGNONIJNUSNPTJOJHOLKRPOEZHKPKPSLEMGQGNLDKMFWPRINLGOLVGGKFFDRPQMTSOOMEIOQLGEFD@A95=??LGAODBTBLHIB?OHMAFF@=CJELQJNSKIOHTOJJIRHKMGHHGJJKGIGAFDBFFLHHBHEFFFNLIOLOJEPPOQQVSOSTJPMQMONNQGMQDIGNOIOLMKMKJIKGKOSQQRKOPFKNKKJNOIMQJNVIPPOJYPNWHSMSJJMQLQINIPJQKPRGCGAGLGIHOMRJOIONGQHLJJRLJIKSSOOOOOPQHKNJNIKNMEUKSJININQKNKOOMRRNRNNQOSVVPNPIMJWMGBA6=<?;;:EIGAJKJKMMJHKHFCHFMAFAFGLJJPKMIMIIJSOKQOKKIGKMJIHDJI?AJMDCFDAKBPCICJCMHMMFJOHTPLKVWUQKQPNMXNNNPGLNHFNPRHMQOLHNVCPMNINPNFOSPKOQRFSKPKONLOMJPJPPKLLNLUILUQJINPVHJLKKQLQLHKQMFFKJINNNPEDDMKOQNIMLQOMMNNLSQVJQKOGMWKMMGNWHVIKMLKQMLTTKGIOLNOJNKPUMTSON[PTVGDBC<:??>BDGBHQEGLGHJNKJEEAIDDKF@HIHLGLLHOLMMPLHSTOTKPMHJKQMHKCDFINHGJIHOFHFEKDKNFDKHQLPPXKLRROM[LJJONSJNFJMIJCQIJFLHMOKIMKIPPPOLKRNOQKLKJOOPMUUQPQMLRUJFGSMNISNUAFKUQPEQNOJLLLOFJNMMKMIMKMMQLLNMOLOILOMLVKILHMJSDQMSLLOLKNOGIHONQLLJLMMMMKOOJMSPQPONNJVMPKLJJROPOC=<<5>==>FGORPLLNGBBJHJCGJHJINIMDFMLJGICJJLQOIMSPLMPLHHEDLJJGHMBMCIGDLCEKMFMDFGKLKKRJPTQOSMUWOMWTTPMTQLPOMSMRQJRNKOGTLLKTRFQUKOJRKKOKNMOOSQLMMQQQHLHMKLKKNSMKIMTPRISNQOJKHVKNJOGIJLKQNRMMLSJLJQNQLGHJGNMNPKMFMHSPPNJLSROONMIRQRKJNNLMERNJOKKRJKPU\TUUENXXOOQOODA;>C?@7DAJKGJNKKJPHFFGEI@BAILLK@IOHQJONENNMNMGKLOKHSOHIHPFKFKJFNOKDGECDNBGIJMHMHNMOOKOOIPTLWNVLSQOTUOLOHMORJJLOGNMGQHOPJQMIOEPQONPNMSKPGSNONKMJNKNNQMNNIIHUERLKOQPSNKHKQJMMLJIJPUNNLNSJOMMSRSHOONNRNMSIMIIGMOHRPJNLGKLSSHLQOMKOVPOMLEMLPLRNJNNHSYSVWXRKNNNBKKKDIGEC>>@@;BGKVGTNNJKHDHIHAIF@ILAD?KNKJLQJNRPHPJOOOLNJOIHNEHQOIMKINIEMGIKDH@HGLDNBHHCBKLIDNPTSNTQMVOOGNLSQPKRKMIHHMHHIKDHONNMPJSMLNHMRMQXMOQNINMPOOHMHHPORJGNMMRGUNHNGLPORKOKKNINMQKOKQNKLILNMRNTJOJROTNMIMLNNLMFNNOLMLPLPSNPKLLNQQGMQFTXVWPLPIJMPRUVXYMVIKQJJIFHNONK>KE@CHKHKMPRRMMRRONKNHBBJLGAILFLGLJMILGMKGJIFONROHJIJPCPHEIEGJIBG@IH?LJLEEFGOLCIFKRMNFROXJRPZX[OORJORMRLEHNKLHJLSQHFIMWPMNJUJRQRXRRTOJOHQCIQHOHPMFMIMDLDLOEGNJKJQUKQGNHMSVJVMNKIPMJG?PKMNNOMMFHJPKHJIGMQMNHKQFAOHGMPMPILQKMOMVMKPIKONGJGMHPDRPNVVQSZHFKQJIFLKFLLHIICJHIJLIVMVVNOKFUKHCKIAE>AEHGHEKHIIMOJENLNLJHQMMNMFOKOHMNJOGCDLFSNIJMLJCMDNGNMKHLIIFPSRTRVRUQNQKLRJIQIQGIPMKNHFGILTNSTLTKOUPMGJQORNNKQIGLSJOHLLHRKFINOOJJQMIRSSJDJGMRRMJAEPMPJJKMKHEJIQKKIMMTIPMSGJMJKSMLUKOHQIHPDJKGOFHOOJRSJNIQJFKJPHJJIFHIOQQJLJEM<HAENJGCJFNNOKJRLRRTYUQMRTQONKKFHGH=>:AFKHNHGISBHLOOPGLJHNCLGMLJEEEGKKDNEGKJGNFHGIKEIDBGLJJQOFNUMOMRTSNVMXMOOPGJOKSLKMJCQIGOLHJMQNSOQFOPOQOPOFRJNMMNKHFEIJJKEMJRNQRTMKOMJJPCLLNIIINUQQPKHHJFKHMVSQNIIJILQMNTFWJPLOLCSFJRKTMKRORCLGQNRLHKQPPMNQGQIGHLORJMOVONGHK@@C;EQGLLPJKJSJNPPVLXLTSTJNHPKE@KLILCC@DHGENGOLIHGJFJKPHGSNMROJFSSMKHQGHFHHMDCEJDFIKHGIMLHGGQHOHHPNRULWNTVNQPMLLPLRKBILHJLOKPEQHJGNNILKRHLONOTRPIHKHRJFRLGEIEMJJIOKLNDMMFNIOMHPNMNOIRPMLKNOQKIDLLOOHQSJLSGSMTLDJTMUOGQIRKIHLGJLUMWLKPKLOICLQOHLICFKPOLRGLJGHEQGHH@BGBMFHPJLJMHMTPUWQYTTWPHCHCOHJJGJA?@@B@JFPDRQKMRJMHJVHIIKHKPIMLLNGNKGHP=EHJJKCHI?NJLBGLUMLLMONPMQUQYTKFMQMSOPNILJMJDGILIRGRMQMIVMLJQLLOPMPLSOLLNKIKKMGFBKEFQDKFNNJGNNPFJPRNJMRLOHJLQENUFLJNPFNMHMORKOOPORVHSJPUDKSKOQMOMRPOMRQMLKLOMQFNNUMPLJSQNNPPNNRPJSRHLHDEF?C>DIJBGJMLRIKSSPSZW]WPXDHBCMFBEGBE:CDD@KQLIVLNKEDINPPIKPGJPLJOEOMJIKCIIICHGMGIMBDIFEKOIJJPMOQQRPKUQVXQUMNMUVNRLHIGHKLHHLSKEKGJLPRGJKLLSYJTRNSGLMIJKHDNGJKHLJGLFJIIHHIOLNMMHNOMNMNNTFONGKPGXOOJQLOONINLNJGNMMLPOMOMLQMRONRSRJMKJTKPGJOIJMVONNHHMLHOLMEJLNIEINGEDD@GFADLIGGHDGKYSTX`\VYOVNMIFIFBBOFBE=@ECIJLMENEMGPOJDCIIJIJGFJHMIQMJJKHDGGHJMDHBDFHHJ@CCNOLNTPUTSPJSOOMOPMRULRGNOKKPLNNIFDFHKIMNKPJPSKRNSJJLPTOGJJGMJJIGHOLCJLKKIGJNEJIOKOKURIMIMJMPUGMMLIIJLLMHOQJUOVHLTLQJSNMLNEPVRLJVRLQKRMMRMRPNJONNSLPEPRKMMOIFMMQIPKKHAECD>@D8BFE@=ABDDJQSX]Y\\TSLJQBHHEHHHDGMAINFIQLOSIGFCCGIJJKHJEHHKMJAHEOMKCKJFOKJGOGEJDGIKOCEOPHLPONSMVUSSKVRKNDLOOMOKNSFJJNHHMNEJSJHOKMNOMLNSFORLGMCMJMPMFEHBGKDCECIFHBHJMIGHQHMOQJLPPQNDPQONMSNLIMLMNRIPPQIPLHRMTUKPOMLLCNMMPGGPOTLFOFLKKTLNOQMFLLNBKHILNK@FKJJDKHDC:9DADAADFJ=FKMTUSQ\\VWIKEEBCMOJLKMHIKIPOOMNFJLHKLJIIBIMOFNJNMLHLKKZLFCHHKSIFKHHMOGBHIKJHLLQHORTQVUNRKPMLWHWIKGINMGKIOKBMAFLTNPIDOORMROMMQSPMOMNKENMLHHEEIIEHCKJJFGMEILOKIMMLMOKLPJQGOKNNOMNNOMJPIWITOMTRRUOMTPPLLMPSKNLIENPNOPWQNSNHORMJLGNLLPEJIFKLJFGNKK?FFHAC>==EA9@L;EE@EEOPWWSUVLNJFHDGCICGHEOB@GMJJHQHMNHKHKIKEMCHKKLIFNDMNIKOQPNKLEMAIGKGH@LKJFFNIHLMJQVJUNJINOPLKOPMMQBEGOIMMHGBKFKOIRFJSSTLNUOSUJSNQLQMNIKGIQJAJGFEBG@JIIGHEEIG>NHIKMTOJVLLKYKMRKNRRGMKUSOPLJMVUIQPHUMIYPJPOLKMTKKOJRGPQKTLHOQLMGRMDCJJJQDFGRJJJIKOIKFD?C@@@@A?B<=H@DIRKTQWJTMKILGACH?CH@HJMEKLGLMMDJOJIHLHKLDGJJKKJHSIKMLNHLJNGPEOMFIHADHHJEOFOMMOULPHSKGUOMRLRRJIPQGLMPKGFFHKGKNJGKMIKQOMMJVVTTQRMLNMRSFRHLKDJIHKKAD@NGG@IRELJQLGHNMHOVKIHLPQMNMMQMPHFFNLJPSNRSQMPPPLNKJLUQNQSOONTIQRMORHSKNLONMLNMNUJPPLRKQKKOIKPM7@BADDBHA=<D@G?HEJTQONMRHQGQ@GCAIIFOIIHLMHLPHKOJGKBNILOJDGGJGIOJMLKNMPRNKJEKE<HLDJHECFJDJNKIHLMPMPOSNNNLHSOJQUTJLOOKKILNMGKMNQURJMQRRPUSOONMNLJIWSNJTINGKKNCHDDJEK=IAEGGJHIFIJIQLIJRHLLHWLNMRRLHRLNPJJKQQFUNKPQLHKLNQPQUQPNSNLNMMPQKOJPLNHOLPNSKMFEKNLNMMNLTPJLOCKE?AD?B;99E@:JEDFRMNLJCKLLBDDHHFFUFMJGNGGULQMJNEIIKLHOKOIFDGIALLPHNGRPIJHLHHFCJMFPDOLFCDDMFLJTQJOTOJQOLLQSKHTKNHWRKLNKLKJIOSNMPHNRKLORPNNLMTOMJPHMLOJMMCJK>GEIJD@FGDJQOJLJKJITNBTSOJHNCRKMMPRJLNJRJJKQSKQOKSOMWNOPPPLROXHUPLRVPQGPOGTLSTLNSMNNHOMKJVFLLHQPLQCSKLDA?EEHD?:?GBDACEEFHMLKGLJK>FM@DCCFJPLKHBISRIMJQJNPKEJIHJNGKNDJLMONHMOPONLIMLLHPGBD>ECHDILJDJOGLFLITMRUMNNIRLPHMINQSKGOFSMMHJQILPPNRTRTMLRKLNQFTKPJLMRISGGF<FIMJBFFM@BGEQO@GLIOHLVMHFCNMLQJJMLJNHQLOLVPKOUNRMRLJHWMNMFJLMTSQMHLJNNNMJHNRNLOFRPKNJOLIJNIJPFGNDVTGE=GEEEE?9C=>=DCHHEGINFVMAMLDDIBBEBEJFNBEKMLSJJOIPJHKHGLJLKNFFKKDMMFMKQSIJHELBLLLFB?MP?HBEKGHLFFOKKKMVGLNPNONOMNLMIPLLLSLLLKHKPNQQULNSPRKOXTOHNSTIIHLKLJFPLFLELCNDKE@HKICJELJNTFOJLSPHRNMOIGMKSIWQKNPLNHMOMLLIRRRNSVQJORKMDMWSRORPKOLNONBNQLOKNKLLIMRJMMKLELMNLFKKCDFBIE><A=;>D;>IJGMLOHIHKGBEFABFQFHIKLKMLKHOPIPGINSLJFIKGII@H?QJKLNREILMPMFIOPHEGPGDHCAKGDEJPPHLHMSLGMTQRRRNKNMSPGOOQUOQJUULILJHYOQRWRNLOQTLOMLUGHNJLIIJIHFLFBKEGEOE?GQHIGNKDNNQHKNMOKMPJOOOONPNJLKNO[NMPLOPKHIRROKSSPMLWRIPLOMOKMPNMKSOGHOCNKKNHLKNOGJLKDNGPLMJJJIEGHADA?CBB@CDIROMOQKIEDEBHAHFEJPMMQLIQNKDCFIVJTIGGJGIIFQHJFGORIJHNIHIGLLMHBEJDHDJECJH@NDBJEJKLAFINPHNHQIPRRMJQUQILPLLRQOSISQKPSLRLLRSLILRPKOSQNRPIIHMQMDHFIIGJBJAQTAJGEKDOMIANPJQJJOGIRHNMKNXHGKTSRMQLYOMMONMMOMKSNULNIPRPLNMFOQPLKRRKGLNSMNOMHNROJLMCELJKEFRHFGJ@FGC;>F=AHLLKKIKHJJHH>C>EGHEPKQJSMIOJRJKOICMRKLPPEJGGKFJKBBHQHJIIPCLHILBJJGNDHFEBEH?HELIIFIAHGNMOLMOGLSMMTSMJLTKLSNQLEIGNHMSRMUTPKRNKLQOLOWLPHNQIIMGETPHICOLFJKHHMIGKDKFIRKGFIIRMMSLNOGNKUNKLLHSLVSQQTMINKQINHOHVMJLOMLPPNQMSONOR=KOQHQPKKKGJLRGNRHHEGDLKKPJKJFEG@B>C@?B?C>ENNHLKKICH@D@CACGMORRUXWQOIIIHMJQHOHCHGGKKHJHBILIKLNIMMQIHHODELFHFJCCIFH:BH<IFKH@MIKLNSHHKIHFKPRPUPLKHLOHINQLJLPLOGJJXPTNPMKLQOLPJNLKKLLPGIIFPJDJIDCK?AKFEFGIEPIHOJOOGUOQIMOQJOMMQUODHKKNIXLPONPOLJRMVLJPFVLPOQNKROPMQNNRTPMMMMQNFNVLMCSKHIGDMIQGKLMIFJCCFD?A?AAIELMIFOJH<DA?B@GHMLRVYPWRTPKJJOLOICRMFFIKQDJJGCUJEMKHOHCKOPLNEJHFJD?FIGGECIFIJHJGLCJDKGLM@IMMLIRMQQJHKKKNRMTQNLOFYQPKVRJKNMMJTLOPGKHMPGOJOOKKFKJFNFEMCDICEHDJH@LJNPLMMMMLGSPNILWOLNMRLQKHRSJPOQNJPMTONRKPSRTLMTQMMSJERKNMJLJMLJTPJIJEMIAGCAEDALHQQNOKHFGE?BD@ED?JNGNPIBIFHA?EDA>FIQRVQRSXLOMQHFNPJHPLRLIFHKLPFKNLHFNHNHOIHOGCHDKGEC@IDC>HLG>BCCQFFJKUJHIFKMQJNNLIPJJKPOGNRLMOQYJMQONNLGIKFLPIJMMKQLNENROSPHNIFJHGOMLGJGJ?BKDFOLTJMGBNROKTUNJMEM>GRRRJKLTIQPLJJIQHNQRTMSLPROS[JHFLJNNJPPNQMOPHHXKKLDJNNBMO@CGLEJOHQKFOKNEMHI=B>AEIGFGQLLBDFGCAD=HKSMPRTXRNKQPNLHBIPHGNNLFJGHFNKLJNRIPIJHOOILKIKLGJLRQDDDAFGFCIIIDQEGLOIDKNONKOPIOOJIONIKNIUMQKOPLRIJKPHVMHRUMJKIJMIGMJLRMNNGKJMJMGIFHOIGHLJDPLRLQEKJMPOVRKEKPQRUUPMKNJQGLMOONOPNKJOHOMUPWMLSOTTQOJSPPOUOGLNLVPQIMQJHFUMNKGDJIKMEEONIHNTJGMLDC@?BFEINOKHJKADADAALPLQNXQRRVKJPHMHNQNGKPIFLHLJJGMGLFKHHJMOGLJLMFIHNHMNKHDDCGEHFGDROCCJAOFHHGNKKIOJMJEHJLIRKHJQQSKUJSUONSQPNHHQNMK=LCHJEOLGFIKNHBHPMJLMKDGGBIMQNORJMHFHOMNQKOIMREOTMOPKNKVUNMKLPLROSNNQQUIUQKRKPWRIKUQFNLQNQVKNNQNOLKMLKOMDIINMANKOKKSJRQLPOKLDFI@BLEMHIEIHIMIB@AGCHKPTMOWXXPUQOGSKIJFQJOKHKQJEGMRMPIOINKNFKPNMNFKGCHOGOPDPK>ECJDCEKDFDOMGLJPNJNENLIQOKQPOOEGUIPMPOQMUKKJPMNNRIJKKVLNNLLMJPCEKIOJGJLLJKCQEFJFIHPPQHKNFMFOLONKOJONLOPGMOPMJSMNRJNILMTHPLPNUOQLUPLUTIPJUORNGJMHPJJLQLMMRROILKJNQUJMLNNJPKQTMQIRHKFCK=CIISIMHCDHDDEBK>INFTSRT[SXPMJNKMMHLMOMGHIONEPLFLJKILLMNGNROFJOFBJHIFHHIGKODEI@FLNKJF@HFDFIRKRNJPMMQKQNLMOHFPOQQPOLLTLMRFMSOLMREHJKPUQJJLJMLKSJONPMIMICKGSFHNDGIHLHRONJMGEMPUNLKNHQLMOOQNMPTNMMKNMPQRNQXJTROSTOGRMMPQOOGMDILNMGUPSEKMMMNIWZMVRKKPPRTOTSPVKPJGBLHJEFMFBJKJGBHECC?DJJRQLPTYTSSOTIPQJLJNKIHIMQMJKNMMLLJNOURGLJOKJPLNIGFIGMFEGGBFIILDHB@KLJCKLMMIMILIRKOGNGOMGJSLPRPKRHFOUKNMMMMLLPQHIGKJHLKNJONHBCOHNKEJKEKQNHGHKLPILNPELMJQNMLNQDMNMHMQRQMQKRRTRQLNQQIQQPMLNSJSUNKKQHSMUNLNKMGLQGPKINNPRKLMSKTYL][V^YUUSTURYPHGDIMKQJLHNNMJJMKEIDEFIMEUSPQRMSKNPQHILNNIFQJLKNKNLNMKLKMMNLQROUMUFGIMNHFQHELFHHGOFHIBFEFIDHJDHKLEGIGOLGIXMPLPQRJPPNMOUPOGKOGOLIMOGQKMHQSLJPJIQTKOLPMJJPMIEIRIIJIDKHIPEHOJJIJJOSJLPQNSRLNNSMQILUUNJUMOPFLQNOORNPSFORRPHNHKMOIFNNLIONMSNGQIKQIFRR[YUU\RSTSY^WYUZRROTPNLNMIFNQLKKRNEDCEIMFPOTWOT[NQQGOFLGPQROLJGIKGMMTNTSSYMJOMOKNSINTOKSMJHKMKJBIFIJFIJDJG@LJLGIHOFHPHNIKNQMMLOTGHMUMKQLMGNNHOFJJIINENGEMFPNJFMLOFKRKMKILGTOOONEGGMHJJGNOFIGKMONOKMHIROLPGKLNMMMOILOLNLTHJROSMOSVMKMULPOUIMMLSONBRNHMNMQQLSJNKNPKUZSSZ_OSTZ[VPXVORSKDQMOINGLAKHGFKGNIGKOGLLMSQVTRORKMLJHJIFIJRKMMSOOFJTIQUTQQLJINLWLRIOLLCMEFEMIIBAEIGKPFHEKJMCJHGGIFMHMLRNHPRTHISKRKLOOMNJQPIOHIHIMOIGJGNLPDNJPKMJLJKPMGQMSINLLDOKIENQIRLOPUJIOIPMSOIJLOOHTRTSQTNPQRLQQPRPUNNOQTPLPPQPNOIOLJPNLKPFQOGNKLGDKRUMIPKVRYU\SY[ZO]YWWMMDNRTPOIJIFPGQNGMVNQLOHRRTFQRUKNRNVRNNMOIKLIQOORNPPJUQQBMVSUQHROGLFHNPJFGGOPMJHHINJFL@JGKEQJIHLLPLJKIJIELONLIJMMHOIKGMLSMMJMUILLNJQOGPIPJOLPMNJOPOLOMLNSMONFKMTEIPKLOGJKNNSMLGNQQMFQMIYRNRQOOKNPLOUPMORLMTQRWMNLNMSOLKMWOKIILLLHKFRNNEMNRLQBKKLULIYVYRYNTTSZSMQYLRTNQLNJNKEGACJGSSRSJONQTMUWWTYUSPKMOKJTNHOGLOHIKPOUNTMMSJJMPPRUVZNPITRHIOPJNLJLMIREKFPKIF@OFLWNMKAHMJUGPNOGNGKQRLKLHJSMMNRUODKEJHNNMMKNMMMFHHOPQQPQMPQHNNKNJKPIIRLFGKIMOOIGGNVKJMLPNOKPSLQMUHQQOJPFWRISNNQNJSRJNSMOIOOQKISMPPOLSMRTLPVJQLJQEOCOMU[OOST\\TTOXQIIMMKEOMRJFFFOHQSNHDTMNPMRRPVRYWNWRNNTINIHHKMMHQMPIJNRRKMLQNSXQTUXQKT]SQORDOFIKJGNEMBFJDHEIKKEJSJUNQLGJMOHIKPPOMKMPOIXDTKMOBHDRESMOHNGKPOHPSLRHGKLJMQOIOFLRHONSQHGRGJGOMOVIGJLGNIILKLTGPHLOJONRVOJLIQNPULSLLLILLRQPONOLPQQOKMIKMGRMMLHJQPIFPKQNGCQPNPMSVNKVUQNQJENELGKHIPPLDEGMMILMSPVNQSPLTXQQWOIMMIPIIOQPKMMMPQMJQNPRTNQSOTTRQWPWSLHOOJLJJDUJQILRKOFGELHIGFGILLMTGLLHJPIJRJKIMRHKNNOGGLKIRKGQLOKRMTHMNNMSOHKILKJKMKKLOIZMMLHIKMLFLPLROMKNRIFOHQQKPEPNLILMMLMLMTMNQROPRTLMEMNTQPQMSSOKMMKNMPNKKMNLIOINPINODEKFJORIOMOQNRINOKJMOS?CGMIFHNNJGFIGFYVVNOXSVMUMNQRMNQPHHRMNLPLGOKQUJNPJQUSQOVZOLQXRUQSTSPMSQNPNNRJHPHNRNKOKDJHGLHKHMOLOIHRMQJKRNOSGTPILLIOFIKNJJNGMLMJNIRLLPPSMBQHWOPOPGPUPMUPUOOPNLLOMNOMRJROSLMLFHPQNSLJUPOPRLMNTOJXPKPLNSKNTQQPQOLMPPPJPVMOPQJOPIQILPPHGJRNIMLPERLTRTNUSULUFFKE@GBE@CHDLGKBSHLSGPPQ[Z[TUQMSSIOIGKNNMOPSPPSOPHKGLMLJPROWORXQPYRQRTNRSTKQQKZOORJQIMQMMKNLHKKLLMMGRDFAOQKHHJIKRKLMJMGMLLQMSPQ@IKKJJILPNLPSHVSJGOTPRORMLLINRSNUPQRMLNQRPJILPUVMNJIHQOLNROLMLRSJNRONGOLOTVRNDLNQQQAOLMOPQNPLMOOLOOOMIHFNMMLONLLNOFINSIPK^WW[[URMHKCKCFCA>>7?F:FOIHLMSPTWUURTQOVJIOJGGDEFMMFIKSNGROIQSOQPQSJYYZZWTSNVNVXVV\YUQPJKPQNLRLINLISDSDGLINOLJNSNERLOKVPKJJKPQPROPPJNKHIMLLGJIFMQITRRPUPQORPMROUNSPOSMQVUFPRPPLLPKPRNQQSLNJONPOPLNOLTFNIIPIJMJRQMROKNHOMLQRVQMJKQJIPIMQGSOLIQKLGNSGMHDQNMJIFGOOUMUUPU[WRKRFE@E?;CGC9<=;CFMMWQQXT\QQTTPPPOPIK@EBLQFMHHILIKLLMNLPRMNMSQTYXSXTXUMXMVWRO[SKPQVRMOVSSGLORILQFMJMFKPSIOPPSOTHNIQINLMKNLHKKOSKLKFIKKNOPLLRMLPGMIQJXQTRNTSKLPSZOKHOSMNOPPKSJKTQJORWMPPTLQFPMOPMJJLTMJOMNQOKQHPNIOMMRLQPNHQSOGONJGVLRJNWLIKKOHIQPBLJLRKLMYQ^XUW\VMOCB;?=;9A<>?:EDAMOQSLOSVQNYXPQUJIINDGJEJHGLIMLROLMQNTQTJRTTTKQRVVTYTPU[UPULPNLONOPQMIKSIJKKFKFKMJJSRMJIHJLLQOIENLLTNGKBQIJGROKNFJGIJJMOUOLPRJNMSVRXROLDISOLNSMP[WTJQOTTFLQLQOPSQNIJQNRJMXJIJQEKKMMNPPJNRQORRQEMOLNOOQQRLKOOEOMPQNQEOVQOKOKMNNDKNMKOPJMKSTTYZ\^RLIAE?DFC?D:F9?FFBUKNVSSTXVLROMVOOGFDHKILHDJNMLJLPLIQKXSTXQSTRSRVRRPNVYWPSSTOUQFSMNPSPFGLJLNNOIOJSILPHNDHQOKLIKMRPNIFIORIAJLKOJHLGGKNHMREXOKLTPPRSNNWRLSPRRUMOOUQPNSKORYOVPTPRNLJOPPNLMFLKPPLKQFUKTRMOPQHLLGKRDTPPONKLROTKNMLIJNMKLGRGHMLKTOKNLRMJQQABMMQQXSYWWUSQLDG>>DDGH:BB=<AFDIPQMVURWSRQIUVQPMJFJJ=KMHIJIQHMMLPNLUONSUNPRWTUW[SYOXQVNQSNSQSMTJEIMHRFKEMJRKNMPCPOGVHUSTRJFMRLJPFLIOJPGLLNJEKIIGNRHNMMTFJZNRPRTLPRLTNSURTQPNPSTM[PPQPQSSTJKONKSKMPTDKMKSHLRNMSHNFSOPNOLOKROPKRQSLMQLOLMNWEPLHSPTLOLKHLIMSSQKEKOHGLFVPQQXRS[YSODBFBC@BAFGBECC@IHNNUQKVSUTUUTOJIMJMFEBHLCEGHJQMIPPTMLPLOUTXPWZR[YW\TXWXUQ^SMIPWPSPPGNDTIJQSOLGJJKMNLFFNNIHLKLOJIMTLLHRMEIMQLKQIMNEPJCFLMNQTQONQOOSRPWYQOSMLMQUPPOJXTWONURMNNLHRSTHOMKOJHRORNPMNIKGRNCLRIOMFMRKOKJMNNISOKQSSOOJPNJTNSELSNIKNPOKJFDWJKHINJRRJTXMKPMFL@FHIGG@GHPLELEVEOQTKVXPUUPSRRDPNPIFGHMGLJKPHIPPROMNVPRZZTQS[WT[WXVTQPNLJTIQNIIJLOILHHKJNSKNJZGPPLTPLHSDGHJOONIMFLJMJOMHHLIMOHOMPJJKCUPKXQYYPSXUUOWTMQPURSNJRUOTIMVQLUSOQHBHJPLOLPLQDTLSNSQKUOKOOMMFOPMSMZNPOHPHMJTOMINPONMGKRLRRRHJJKOMIOJERK