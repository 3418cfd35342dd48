P5
192 64
255
LLLLJLLKGAGEFFIJNRHHX[RMMJJLQXSSST\UBA>APT^YVUSXRPIKMGFDLLMMLNMNNPNOPRQQQQOQSRSSTRQORQSPPPOQNQMMMMNKLLKLMMKKLLLLLKKLJJMMMMKLKMKLKMKMMKMMLKLNMMMKKPLOKLMNLNLNMMNPMONNMOPMNONQMLMNNMMNLNLLNNMMMMMMKLMLLKLKDBFDKLJLMUJMWWRWPLPOY]WWTRWSEC>ERR^]TVQRLLIILHDJMMONOMPMOONMPNQQPRSQSRSSRPRRRPPONOONOONMJNMMKMLMMNLLMMMKKLLJMMMLLLLNKLKKLMLJMLMLNLMLMNOMMMMNNOMONNMLNNNNNNNNMNNOMPMOLOPLMNMNOLMNOMMMMNNNLLKNLOLJ>AJKNLCDNVT^ZZVTLHRU_cbaONOSIDDCXWQOQXXRNQEJBCFJKMLMLMMLMNPOQONQPRPPSQRTQTPRQQOPRNNNMNLMNNNMLMLLKKNMJMMLMLNKMLMJLOLMMNKMNLLLLMKLKLMLLMLKLLLMMNLMMNMLMNMMNNNNLNOONOMOOMMNLMMMMNNNMNLLNMMNLJKLKKLI;?GBIDDCOVSYRQSLPMOP_ad`KQUOF?>CZWOURWVXMMBBD@BDLLNLNMMMNNNNPQOSOQSPSQQQQQPOOPPPONMKNMMKMNLMLKKMMMKLJKLMMMMNLLNKNLOJLLMLMLNMKNLMLNMNKNMNNNLNLMLMMMONNMMNONMNLMNMPMMMNOLNNMNMMMMKMLMLMLLNMLKKKKLI6:<9<9>?QLOM=C@@]]RTZYZXEJPLGG8>V^WWNIKFA;CGD>CHKMLMMKLLMONPNNNNPPPPPRQRQQORQOONOMKNOKLLLMLKLLNKMLLJMLNMMLLLLNNKLMLNMMMMPKLOKLMKLLMLMMLNMMMLNLLNLNLNMOMOONMPMPNLNNMMNPLMNPLNNNNNNLLNNLMPMMLLKMMI;37899>@KLJK;;ADbcTOTU[SKJIHDB<CT[STOEIM>7EEDBGEKLLLLMNNMNOPOPOPOQQPQOPQPOPNONNNLOMMNKLJKKKKLLLJLMOLLLLLMKKNLNMLNLLNNNLMMMMLNLMNMLLLMKKMKNLNMOLLLONNNMNMOMPLNNNMNMNNNOMMNNMLONMMNNOOOLMNOLLMLLLJ@922ACDCMNQQLFE@[XPQ[\^ZMSOOA=?CLUNIUTLF>?GEJDJFKMLMNLLLMMNOLOOONPNNOPPORNPOMNOMMMMLMKLKJLMJKKLMMLMLLMLNLMLMMMMMMKMLMKMLLLMLLMKLMMLLLKMLLNMMNNNMLMONOMMNONNMNMNMMONNNMPKMLOPNMNMNMLLLLLNMMMJLJLK<=69B?AHJOTOLMGDTZTPU\aYJJNQGAB=INGKPNKK<ACEHDIJKLLNLMMNNLKNMNOOOPNPPOQOMNONNMNMNMMJMIKKJKJJKJJLJIKMNMMMLNMMNNMNLMMKJMMNNKMMLKKMKMMMKLOLMKMMNKMNMMLNMMLLNMOONNNLONMONMMKLNMNNOMNMMMMMLLNKMMMMLJJDD=<ONOTKFJLEECIPWWNKVXQ=99;@=;=OSECJMNM>;;BDGBJKLMMLKNMMLMMMNOONPNNPOPONNMNOKMLLLKIJKKKIKKJKKLLLLJMMMMLNONLMMOMNNNMLNLMLLLMKLLLMOKLKKMLKKNMLNMNMMMMMNLMNNOOMMNMOMMNMMMMMLNMNMMLMNMKLKLMLLKLKLLICLDCKMNRPIHNIKLKRRUSNQXP>84:?87=MQHIGHQO=97;BADFKLMMLLJNMMMMNOMMMNONONOMMNLLLMKJKLKKKJKIJHLJKJLMLJNMMNMMMMLONNNMMMMLOMLNMMMLLNNMMMMKLJLLNMLNMMLNNONNMOKMONNOMNMNNOOMQLNNMQMMONONNNLNMMONLLNMLKKLPHBEGEGHHBCGDBHGOTKFNTKKA=<A>6.3INPZOPQT:5;=DAF>KKMNLMLLNLNMMNMNNMOMNMNMLNMMMKMLJIKLIJHJIKKKKJKMNLMLLLMNMLNNNOONNNNNLMMMKMKMLLKLNKKNMKOLNMMKLNNLLMNLKNOMNOMMONLMNONNOMMMLLNNNLNLONNMNNMLMLKKLLMMRPEBIHCCBHHEB=?@MTJINLGK<?=?=702GJOXMNTQ::7;HG>=LLKLMMKLKNLMMMNMLMOOMMMLJNMLKJLKKJJJIKJKKJJKKJMJLKMMNMKLLKMNOONONNMNNMLNMLMLNLMLLJLLOKKKNOLNLLLNLNMLNLMMLOMNNNMNMOLLMNMMNNNLONNLMLMMMLLMMLMLMKLLIJJHJK>>GMIIA>B>HMKHF>@ACIGJNMEDHHILLGOOGG>BA=86HKLKMMKLLMNLOKMOLLLMNONLLKKKJKHIKJIIIKIHJHIKJLLKJKLKOMMMMOOONNOMNPONNMMLJOLLNLMMKMMMMMMMNMMMOLNLMLNMMNMNNMLONNMOMNNMOONMLNMNNNNLMMMLLMLMKLMMKMLMJKOPJC?@JMMMFB>AEHHH?=@>KPFJHFACEKNNLJLMHJDE@913JKNKNMKOLMONLMNLMLNMLLLLKKJJLKIJIIJHJIHIIJHJKIKKKKKLOLMONOOOPOOMMNNNLNMNNMMMKMKKMMLLNMMKMKONMLNLLNNMONNNONMMMPMLMMNLMNMNLNMMKMLMLMOLLNPLLKNKLLLMRSKOHI@DHOIKHE@DHIHE<:>>ELKJAGJIROGLMILLIIHC9856HKMLMLMLMNLLNLMLKLMNKMKKMJLJJJKHIJIIGHJHHKHIKILKJMJLMNLOPOOPMNNPMNNONONLMMMMLMLNNLJNMNMOKLMKLKNNOMPMNMNMLNOLMOMMNOLLNMNNNMMNNMMLLLMMNMMLLLKMKLNMOPOMPMFALLGLJICDIGGE=@<=JKIABEIITSGMPLLFDDHC:::5IKOKLNMLLNLMKMLMMNLLJLLKJJKKJIHJJGJHHIHIIHIIHKKMJJKKNNMOOPONNPOMNONNONMLNMKKLLNMLOMLLLMLNLNMMMNNLNMLMMOMNMMMNNMNMNMLMMNMONKNMMKOLLLMMMLKKMKJMLMLIQKK[TJJQSKQRQWV;268;=;=LME>@FNNJIBDHEAAGJMGEKNFKLMMMMMKKMJKMONMLKKKKNKMLKKJKIIKIIIGIIHIKHHJGJIKLLKMNNNMPPOONPONNONNOOMMNMLNMNLLKMMJLKNNMKNMKLLLMMNMNMMMOLOONMLNLONMMNLLMMMOMLNLLMLMMMLMKNKLLMLKLLNL[XTPTVMPWSWT2427;?:;LK>FAEHMLHC@A?=?HKIADIPKKLLKMNLLLKLNLLMKLMLKKIJJLKIJJJHHHJGHHFJIHHKIKJJJLKKNLNMOOOPOOPNNNOONOLONLMLMLMMKLLNMMNMJLMMNMMKMMNMMMLNMNKMNMNNNLMMOMNNLNMNLMLMKLNNKMNMKKLKKNLMMLSUSTXPNONXVWWMK12548;:9MODGJG@IQHAE>CHFGHPIEHA?KKMKNMKMLMMMLMKLMMLKJJKKKKJIKIIIHHHGFIHGFHJJIIKJKLMMMLOLOOOPPNMMPQONONMNLLLLNNKKNNLMNJLMKMMMNLMMLOLNMMMMOMLNLNNMLMKMNLLNLLMLNMLNMMLLNMLLLMMLLLNNQUUSPSLPQKSVWSPG498269:=LLIDJOEMTKDJCFGEIKQNKF@DKKLLLLMNLJJLLMLMKKLKLKKLKKHIJGHJHIIIJIIHHIJIJKLJJLLKMNMLQONNPONNOOOONNLOLMMMLNLLMNLMLLMMLMNLLMMMMMKMOMMNNMNNOMLNMLMMMMLMMLNMMLMLMLKNMLMLMKJKKKLN`aZXSRMNMIMRRUJH?D7<958@GOYUNNVOONIPFCGJKPHGGMFGLLLLLMLKLLLMNLKKLLLKLLJJLKIJIJJJHIFHGIGIIHHJKIKILMJOLMNNONPPOOPONQNOOOMNNMMMMMMMLMNMLLMNLNJLLLNMLMMNNMMKMNKNKMMNOMLMOMMMMKLMKMLLNMMLKLLLKKMMLMLOab[ZNJJMNHKPWSPJED>=>8@AMHQZNTURNQPKGFILJHGFNMHHJNMLJMMLKLLKMKMKLMKJKIIHJKILIKKIIIIGGGIIHGJHKHHJLKMMMNNMNMPPOQPPPOPLPNNONMNMNLMNNLLMLNMLMLLNMNMLMJMNLMMLMNLMMLMLOONKLLMNNMLMLKLLLKLKLLKJMNLOLNMOa`__QOJJGGNNPQZSBFDKCA67RNKTLHLNCKNQFHJNECBHDFE@JMJNKLKLLLLKLKKMLKJJKJLJLJKJIKGKHJFIIJHHIIJHJJIKLMMQMMONPPROOOOMPPOMPQNNNMMKNLNMMLLMJLMOMLLNKLLNMMMLNMNNNMNLMMMMKNNLKNNKLMMMKLLMNMLMKMKLLMKMNMLP[]XXORQPDFGNJMVXFGEADB6:SQSNNPHCEKSOIBKHFICGBA@>KKLMJLMJNNLLILJNKLJJJKKKIIIKKJIIIIHHHFIHFIIHIJJIIJKKMNMMOOOPOOPQPNOMPNPNLLLMNNMMLOMMMLKMOMLNNMNLNNMMMNNNLMNLMMNNLNMMLNNNLMMMKNLKLKLLOLKLJKKLKLLLKIIJEIIGDF?CIDGKOSTNKLWVSONKNQSSLJJGJGJLIEHG<7<?LLLMMLJMMKJKMIKLKLLKKKJIJJJJIJJJJHJGKHIIKIHHLJIKJJLLLMOONOQOPPPPPNONNMMNMMNMNMNMJLMMNKMMLLMMLKMMMLLLNMLMNKMMKLMMJNMKLMMMLMLLKLLLMMMNJJLLKKLMLMNMHFINNJBC@=DCLENMVWSPPI\XYRPSVY[SLHNKCECIKLID6<89HMKMMLIJMKMKJJKKKMNJIJKKKJIKIIIKGKHIGIFFIHIIIGJKJKKLLNMONORPOQNOONOPNOMLNLNMNMMLKNNLNNMNMMMLNMMKNMMLMLKLLMMNMKMNKLMMJNLLKLMKLJKIKLLMLLLLLLLLLMMLHNTPJCFK?DEFCBCGORQQUUROW]WRZY_[LNMHGCDDLMG@5;7:HKMLKKLKKKKMILMJJLKLIMKHJIJHKIIIIIHJKHHHIIIIGJKJIMLLKMNNNOOOOOOOOPMNMNLLNLMMOLNMLLMNOKLMKLMKLLMLMLLLMMMLMLMNMLMLLNNMLLMLMOLLLLNMLKLLLLMKKKLMLLKMNMOOEGGIA>FDACHJQULOQQOK[YVVX_d_OOHJJI=<JLHJ;?;<JMLKMMMLLMLJKKMJIJKKMLJKKJHJJJJJHJHIJHIJIHIJJHIILKKKKMMMONPOOOONNNOPNMLNMMKLLJLLLLJJLKNMOOKNNJKLNMMNMNNMNLLLKLNKLNMKMMLLLJKMKLNLLKLLKKMLKLLKMLJMOJAFIQHK;;B>DCCEDGFD=?EHW]^][_a\NEBEFJ?@GOIGHFCDKKLJLJKLKKKLJLIJKJKHJKLIJKKLLJJJJJHIIIHHJIHIHJJKKJJJMMMOMOOMOOOONONONNMONMMMNMNONNMMLNJMMKLLLMLMNNKMNMKLMMNLLNNLLKLLKMLMKLMLKLMLLMLLMMMLLMKKLJKLJHCBKMLL<>A?FFBC??AB?;?FYa`^^[WTGCBFFJFBLSKEHCIJMNMLKKMKKJLMKKKLKHKKKJJILIKKKJKIJHIHKHIHIKHGJKIJIKKLJLLNMOONNONOOMNMOOLNLNNNMKOLKNNLLMNNMNLMKMMNLNMLLKKMLMLKLMMLMKKMLLKLNJMKMKJKMKKKLMLNLLLLKLLKKHFFGHMPEB6666=<FKB>GE<@UXZ[cd^ZNEE?A=DEFHJHGLGILMKLNLLJKKLKJLJKIJJKKIJJKILILIJIKGJIIIIIIHHIGHJKIIKMKMLKNNNOONNOOPNOMOOMOMOLKMMLLNMNLKNLLMMKLLLKNLNMKMMOMMMKLKMJKMMMMLLJNMMLKMMLLLKKKLKLKLKLLMMLKEAEEGOPFB987;><GFC=IC=CVYW_`c]\NGCA=CFEADPMJOLLLKLLLKMKJJMLLIJJJHLLKLILHJLMJJJJHJHIJHGHIJJHHJKJIIIKLLKMLMPMPNMMNNNNNNOOMMMLLNLMLNLLNLLOLMLNMMLMLLLNLNLMLMLKKLMLKMMLLKKKLMLLKKLKLLLLKMLLLNMLMMMLLLMPPOLJ>;??CAFB::GDB::>IPIKNOFISUIKGEFCLMKMHDFMJMNMMLKKMKJMKKJHJMJKGIJJKJJJKKJJJKJHIGKIHJIHHIGHJIJIJKJNMMKMNNLNNLOMMNNNMMNMNMMLMNKLLNNONLMLMLNLMLMMLLMMLLNLMLLMKMJLNLKMKKLKKMJKLKLKJMMKMLLLLKKNINSWTPML=;C@@@@D;;DFB==BHJJQONGFRVPPFECDMQMLHDGELLNLLILJJKJJKKIKJIJJKKHJJKIJIKGKHKIJJIIGIGIHHHIIJKJKLJKLLMLMOLMNNOLLNMMMOMMLMLMMNMLKKNLMNMLKLMOMKMMMNLMKJMKLKMMLNLLMKKJKLKIJJKKKKKLLKJJLMMJNLLLMNPPTKHSSDA?:A?JN@BBA@8=GOOTQH@AHPMGIC=@BHHHRG?KILLMIJLJMKMJIJKKIKIKIJKGKHIKKKKIIKJKJJIJJHGHGHHHGIJIJHJLJMMMMLMMMMNMNNLLMNMOMMLMKNKMMKMMMLLKONNNNNMKNKMNOLLLMMMMMKNJLKLLMLLNLLJKKKJMKNKLLKMMLMJMKMMJLLLMJ>?AAE>EEBA?B<<DHJKOLCEAFROHDAAADHEGNGAHJKKKKKLLKJMJJJKINIKJJKJIJLJJLKIKJKJJHHHHIGIGGIIGIHJHJJGJJKKKNKMNMMMONLMMNNNMNLLLLLMMLNMMLMLMLMMKMLKLMMNKLMMLNLNLLLLMKLMLJNLJLLMJKLKMMMKMKMMLKLMKKJKJNUPUQC>CDKJBD@==<KJDCGEMQNOQSDBFF?E=AJJCBOHDBJKLKLKKMKLKLIKKIIKJLJIJILKJJKKKHIIJJIGHHIHFHHJGHGHGHIIHJLKLJLMKMNMMNNMMNLLMMMMMMKMLLMJOLLLMMNLNMKMLLMLJMNNLKMNLLJKNJJLMIKILKKKJJMLJLINKJLLMKLKLLHJFIVRVSE@AJGIF@;?@BLHG@DGOOOPTYCAFMGH?ENKDAPNBHMLLKNKKMKJKHJJLKIIIKKHKKKJKKJIIHJKKGIHJIHJGIGIHHHGHIHJJKKLMJMLMMMMMMMKMLNMLMMMOMMLMLMMNLMLLMNLKMLKNLNMLMKKLKKMLKKLLKLNMKKKLKKJMJJIKLMKLKLJKKKKLLHJ@DHMXQJFCGMK?:779<@?DCBESNQPKM<;LFBBFLKFKMFEHHNLMKMLLJLKKMIKJJIIJMLJKMJKILJKLLJHIIJHIIIIIIGGFFGIIHGIIHJIKJJMLKLLLMMKLLMNLLKMLLLKKMLOMNMMOLMOMLMLLLLMMLLNMKLOMLKLLLLLNLMKLLLKJKKLKNLMLMLKKMLLLMJPHIIGPNIGAJPJ@9<=;B=>A@DEPQTRMJ>5GB@@FFNRQOGDRQKKKKLJILKJJJJJJJJIILJKLJLJLIIJKILIIJKJJIIIGIGHHHHGHJGHKIKLKJKJKMLLMKMNLMNNNKMKMMMLMLMOMNMLMMKNLNMNLLNMMNMLMMKMNMLMLLLLLLMJLKKLMKLLKLKLLJMMMLMKMMKGFI?ABFUWNVJCB?=BID@BE?EI?CQRSKB9EE@A26QTRP]\`XMKMKMLMKLJKLJJJJIJKIKKKLMLJLJKKJJJKJIJJKIHHJGHGHGIIFFGIIIHJKJKJKJKKLNMMMMLMLMMMLMOLLMNNMOLNNLMMNMNMMLNOMMMLKLMMLMLLMLNLJKLKNLLMMLLLKLKMLNMMLLLLKGGAC>EIHW[PRFDIH;<JI=DHFDI>@RXUIA9=>AA99UWPJ[ee[OMLKIMKKJKJLJLLKLKJKKKLLMJLILLKLLKKKKKIJHJFHHHGHGIIHGFGHIJKIJIIJJJKKMMLMMLKNMLMNMLKLLMLMMNNMMMNMKMLJMMOLMLLMLLLJMNMNLMKLLLMKLJLKLLLLLLKJLLKNLLMKEDHIB?KLYZKIHCJNHAIL?B?@GNNNHPKG@@DC<48;FMLP`]aXLMKKLKLKLIIKJIJJKLJJKILLJKKKLLLKJIJKKJIHJIHGGGGGGHIGHHHIHJIKIKKILJNJLLKMLMLNMNOMMLMLLMLMLKLKMNJNLNMLLMNNLNKNLNJLLMMLNMJMKKKLKKLJJKKLLLKIMKKLLLKJEFLFDFIJYVNOIIMMBAFIC>:<KPJLHPIHCCH@;9ABLLKL]X\[NKKLJLMKJLKLKKMJLIJMKLKLMLKLLKKMKILKKHIIIJIHIGFHHGGGIHIJGIIIIJKKKJJKLKKKLMMLKMLMMOMLLLNKLLKKNMNNNMLMMNKMLLLLMKMLLKKMLKMKLMLLLNKJJLLKLKJLLLKMJKMKGOIGNJLKLAKSONRRA@CG?;<:MRKIJJHD>?HFEFIK\XTQMOWWONLLLLKKJLMJKKLKJKJKLILKLLKLKMKMKLKLJJKKJIIHHGGGGHIHHIHIGIIHJKIJMKKMLJLLJLMLNLKMNMNNMLMNLMMLONMLONNMLLMLMOMLLMNKKMMKLLLMMNOKLLNLLLLMLMOJMKKKKMMKJJGHJHGHFCJIORNQFDFB@=7<LRMOCKBA?=DAAHHKYXWSJTXTMMLMKMLKJJMJJLKKMLKLMLMKKLKMMLMJLLKKJLJJJJHHHIHGGGFFGGHHGGJJJJKLKKKKNLLLKLLLLMMNMKKMNJLNMLMLMNLLLMLMNMLNNMMMMMKNMKLJLLKLLKMMMMMMKMLKLLKMLNKLLMMKHGEGQSONCCBCSSPJGHEC;FBDTQVSE@BBBE:8>@AIPVWZRXURLLLKKNKMMMJLLKLLLLMKLLLLMNLLLMMMMKMLKLKIJIJJIJHIEJIJHFIGILJJHJJJKJJLMKLKLNLMLLLNNMNLMLNMNLMONMNMNMLNMMKMLOKLMMLKNLMLMLKMOLLLLLMLLLMNMMKLLLMMMLMLNMDBOTOGEMMDRPMMEDAB=AEFPNROC>>BBF=8B?EFQWSTTWQUMLLLKJMLMKLKJLLLMLMLKMKMNNLNMLLMMLKKLKKKKIIHJIIJJFIGIFHHGHJIJJJJKKKLKLMKLNMMLMKMLMMMMLNOLLMLMMNMKLLJNMMKMNNLLMLMNJNNLOMMKKMMLMLNMMMMMMKLKMIMLMLN\XX_ZZWVZ_YW`cXZJKFEEJKMJFKNJLFMOLGGFOUTNOJHY_XXOLLJLLLLLNLLMKLLMOLLNMNMNMNNMNMMNLKMKJLKKJJJIGIIJGFFHFHIHIEIHIKIKJJMKKMLLMMNMJMMMMNMKMLLMMLMLNLMLMLOMMNMMLLMNLLNJMLKLOMMLMJLLNLKMLMNJKLLNLLKLKNQ]`[ZU[[Z_^[UcdYXIIFFJMMMMGKOJKLGPMGJIPTOPNKG^]YTMKKMKJLNKMLNIKMLKMNLOPOMOMNNNNNNLMMMMNLLMJJIJIIGIIGIHGIHHIGIKJLJJKLKKMKLLKLMKMKMLJMNLNLNKMMNLNLOMLNLLNMONMKNMNNMMLKLKNMMJLMLLKMMNKMKMMJMLNKLKLMN\aY\X^[aceY[[W`\KLPNW[ZVNHHIOOPQTMMJFJLEDHDFZXTQKMMLLLKKKLMMKLONNMNMMOMNONONNOPPNMMMMNLLLKMJJLJIJIKJIJGIIJKIJJIKILJKLNLLMLMNLMMMKMKMNLMKNLNNKMLNMMLLMMNLLNMLMMMNMLMMMMOMMLMNNMMJJLLKLLMLKMLMKKLMWbUW^Z[YaYUUUV]`OPPMTWSOHAAALQQSTRPQDLMKELJMZ[RPMLLNLKLMLONNNLPNNPONOPONNPNOONPQONOONMLJJMLJLKIIJIHIIJIJIIIIKHKKLKKMLMKMLLKNLMLLMLLNMMMNLNMMLMLOKNMMLLMNMOLMLNNMMMNNNLLMLJMMKLKMLMKMLLKJLKMLKNLJILFISVPMV]RKXXPMGHLOQMQLDA?<GHJEPRYTHNQORYSW`^TZOMLMMLMKMLMNMLNMNNNONQPQOQPOPPOOOPPMMMNLKMKKJJJJKILGJHJJIJJIJJILKKKLNILLLMLMKMLMLNMLMMLLNNKMNNMMMNMMOMOLLNMNNMNNMLLMNNMLLNLMNLMMLNNMMLMKLLJLKKKMLIHHPPOLZWTOWWRLEISSKKPMD::8MOADNU\VLKIKXZPT\\TSMLMMMLLLLNMMNMMNOOOPOPQPQPSOQQPPORMONNMNLMKKLKKMLJKKIKLIKJKLLJLNJLJLLLLKMLKKMLMLLKMMMMJMNMLJKLNMMMLLMKNNNMNNMMNNNLLOKNLKLLMONMMMLMLJKNLKNNKNMLLMJNFKOHAD]ZYRSRLKIOQVSWTP@>==IQFGKS[YQSTOXY^Y]`TQNMMMLLNNLLMNOONNPPQMRPPSQQPRQQOOOPNQONNMNLOMMNKLKJKKKJKJKKIJLKKKKKJMIMKLKNMLLLKLMLMMMMMLMMMMOLNLNNLOLOMNMMMNMNMLNLLNLNMLLMLLNNMNMMMLMMKLMNLKLMLMPLKIKPBEZ]RNOOPJDGPOSTTQE@B@KNNLKNZ\PMOQW\[XUZSQNKMMLNLMMOLLNOOOOOQPQRPPQRPRQPQOPPRPPNOLNNNLMLKMKLJJIKKKLKKHKLLLMJJKKKLMMMLKLNLLMMMMMNMMLMJNLMMNMMOMNONNMONMNPNLNLLMNMMMMOMKMMNOLNMLMLLMLLNKJLLMT[^WY]SVEFGI=CE?1179;AFHZTNMNNW]YZUWLLNPOJF@?BHLMMLKNKLMNMMNNOPPPSPRRSSSRQRRRQRRPPNOOPPOMNLNLKLLMKKKIJKKLKKLKKLKJLLMLLMKKMOLNOKKMMLKKLNOLMNMMLNMMNKMLMNMLMLMMNNKLMMNMNLLMLNLMMMNNMKLLNMLNKOLKNNNY]XW`aTQCCHG;@>A;366@:HKRTQQOS]^\ZWZFHQQLC?B>8GHLLKLNLMMMNLOMPOONPRQQPRRSQSRQRQRPQOPOOMOOOMLLLLMMKLKJLJKJLKLLIMKLMMMLKMLLNKKMLMMLNLLLKKNNMNLMNLMLNOLNMLNNNNNMMNMOLNNMMOJMMNLMMMMLNNKLMNOLNMLMLLLYXQT_`WUD>@D@:9>;898A@KGUUSPPM]]RTVYENSWEAGI?AEGKNLONMNLNOMNNNOPPQPORQTSRRSPSRQQSRPQPONNONMKMMLLLLJLJKLJMKJJJKLKKKNLNOKLMJLMKMMLLLMMKMLMMNONMNLMMMONLNMMMOPLLONOOLLLLNPNNMMNOMMKMNNOLMLNLJLLLMKNZUNR`fXYG??A<=9>;6:>@=JMQPOOKQU\PP\SFJPQE@FF=?BGLMMNNLJNMMOMNNPPPNRQQQSQRQQSSRPPPQPONNMMOOLOLLJLILLLKKLKLKNKKMKLLMMMLLMNLMKLMMMLLMLNNLMMMMMOMNMLMNLNNMMPMNLMNLMNMMLNOOMJMLMLLNNMMNNNMLLMLLOLKILNYYV]`[WRD@:8@@DFDH@>409AMX]YTZSTNPWOGIIHSLPK@DEKMMJLNMNNMOONOPOOQRQQRRSQRSQRSSQOQPSPNMPNNNMMNNLNLMLMLLLJLKMMKMKLLLMLLMLLLNMLLMLLMKLMKLKMLMLNNLLNOLLPONMNNMOLOOKMMMNMLMNOMMMNLNNNNLLLKJMLLMKMMLKM[V[X\\WQ?:15@<DIBKHC2138IRWV]YVTTSWUHILHPQNN>CELMMMLJLLOMNNPOOOQPRQSSSSPSSTSQQSQSOPOOPPNMNLMMMMNMKMLLMLLLNKKJLMKKLNKMLLNMLNMLMNNKKJNLNLLNOLMNKLNMMLNNONNMOOPMMMLLLOMMNNMLMMLNONMMLMLKNLLLMMMJKNNcZSRX^\[936;DFCDDDA99829GJOTRRWTTY]WILJKMJKRC@BGMLLMMNLOOLNOOPQQPQRRSQRRRSQRQRSRQQMNOPPNPOMLLLNMLNKLLKNLNLKLLKLLLMNLLMMLMMNMJLLMNKMMNLNLLLLLNOLNMLONLLNNMOONNOMLONNKMNMLLNNMMMLLMMOOLNMNLLLKLLKO]\WY]]_Z=8=<HDAA>B?9:;4<LMQTQPVUTR_]OJNOOPQOECDEMJOMNMMNMMOONPQQRRQRRSPQPSRPRSRPQOQOONOMMMNMLLNMJNMLKLMKKLMJLKMLMOJLMKLLNMKKLMLLLNKNNLKNMMLMLMLNKMNNNNMMLLMNNNMONOMNMMOLMMMMMOLMMMMNMMMO