P5
200 100
255
QSSTVTVWVSRQURQPPPPOOPOONNOONNNOOMKLMLMLLNMNMKLKLLJIHFHHHLQQSWXXXWXXWVVTRRQQSTVWVTROLJHFHEJKNRTVSRQOMMOPOPQSTUVTRQPPQTW\^^^\ZVURRROPPNNQRRSQPNKNTTUTRPMHEGIILLLMQUUUSMMIJRXZ\]WRPH??DS]VQPW^a\\WLPHHOKJMSQTSTTSUTSSTRRQQPOOPPONOOPQPPOOONOLLLKKMLNNMLLKNLKJIGEGIHLLPSUUVXWXWVVTTSQRQRTWWVUSQNLIIJJIKNRTRRQONMOORPQRSUSURPNNQQRW\]^]ZYWTTRQQNNPQPTVVTQPORSUWPQONJKKMNMMKKMNQUWSNIFT[XVVVXVMECER\UWZaZNSVMELDBAHLMSTTTSTUUTRTSRQPOLMNMOOPPOPQPQPPPOOMLNLLMLMMMNLMLMKLKGIGIFJJORSTUXWUTTUTRRQQRQRUVVVTRSPNMKLKMPQSTQOPNOORQSRRSTTTTRPPONPSVYZZZYUTURRRPOPRQTYYZVQOTSTTRRQQONPQPNOKLKNRWXVSNJSYTRXVTWOFFIV_^ZX_YLOUPGOIJ?INPTTSSTSUTSSPRONPNONOPNNOOOQRSRRRQQPMOMLLLMMNMONOMLMJJHGGHGHJLNQRRUUUUTSSUURPQQRSTUUVUSQPPNLMOPQRURQOMOQSTQRSSUVTSRSROOOQTVWVVURRQQROOQPRTUVZ[WTSTURSPTUWVRSSZZTOOQVY[ZYZUQWXWUWW\`UKPSPQQKMSTa]TSR]UMGU`_TTSSTQRQQRQMNNNMMNNMNOMPRRTUTTUTSQPNONMMNNNOOMNMMLMKIHGGFGJKKMNRQRTRQSSTTRQQQRSSVUVVTUSPOOMRQUUVRQOOQSTTUUVTUVUSSTRQNMOPPRSQPPONOPPOPQTVY[[]WTSSQQNNUYZ\XX\`]WSPT[\^^^^[VSSXYXVZ[QKLMKJJIJNSX`VTX`TPOXb_SSTSQRRSOPOPNMOMLMNONPPOQRSUUTUUUTQONMNONMOMNOOONMKLHHGGJHHFHLMMNMOOQQOQQPPPPQRRTUTUSSQSOMORSUWTRPPMTTTVUVVVTSTTUUVSONMNOPQONOMKLNOOPPSV[^]\VSQOOMKPV[[]]^_`\USPSZ\[Z^\[XUSRSSRROQ\ZLJOOGIRSJU^Y`WXVYZYYRRSRPPPONONLMLMLLMMMLOPPQSUUUVUTUSRQNMLLLLLNMMNMNNMMJKIIHHGHHGJJLLMNQPQPOPONMNSSPRSUUTTQMNPPRTTTTSOORTVWVSUTPQTSTTVSPONONPQPOLLLLMMMNNPTVZZZUPONNLLOW\_`^]`^XSQPRXZZ]^\[YVTSSUSSQUa_OOUNMUYWSXYYbU]Y[ZPUSSQRQPNONMLLILLLKJMNLOPQPRUUVVVVUURQOOLKLNKLNKMOMLNLLJKJIGGIHHIIKJLJMONNNOLNOORPPSQSRRSQPNOORTVSSQRRUVYXXWWRRQPTSTSTRMLMPRQPOMIJLKKKLLNMPQUVTRQPKJKNX`c`ZXXXUUQOQSSZcbcb`]VRVWUROXd_UX\SORY[bc`^SQY]VYb_TQSRPONNMJJIIHIKJIKKLNNPRRSUTTVWUVTRPNLLLKLMKKONLLONMLJLKHIGHIIHHHJIILMNLMNOQPQQQQQRQRNNNNPPQRTSSSRQXWZZZWVTPQOPSRSQPNNPQTTRPMLJJJJMMKKKJKOORSSRKIKOS]a_VSSUUSQPSTU\`acecZTTTURVWYc`SV_\ZTW^]\WSISVXUU[ZSNPOOMMKJKJIHGIIHIJKLMNNPRQSSTTUTSSQQNLLLLJKJLLJLMMMMOMLKLJJKKKGHJJKJKKLLLMNPPRRQRQRSRQPPLNPQRPSRSQRTZZYYWUSPOPOPOPNNPRSUWVURNMLIILNNKJIHJKNPTSOIFHJPX`]WVWWXVUSVY[^\\^`a\YUQQPUZahaXWRKSUY^]YNRRU\bSVX]PPONOLLJIIIHFEFGGIIJKLMNOPPRSUUTRRQQQNNKLJKJJKJJMLNNMNMNNMLLMLLKJIJIIIILKJMOORSRSVTSRRSPQNPOQNPRPOQTVY[\ZZWTRLMMLNNNPQRUWWWUTTPNOLLOMLJJJIKMRWTOIDFHLU\[XXZ[Y[YXYZ][Y[]^a]YTPOPUYei^^\OKNQZbbZLQVXd^TRX\POONKKKKHGGGFEDEFEGHIKKLNPONRQPRQQPOPOLLKJJJIJKLKLMMNONONOQPOPNMLLKJKIHJLMLNQTUUUVWWUUUTRQNOQPMMMOQSVZ\^\\XVQNNLKLMORSUVTUUUTSSRPPRRQOLKKMNPTWWQLFGJPUXVSSVY[ZZ\ZWTQSY^^[PJGHQWVWcfZTTPKEL[gbULQTRMGMJQSPNOKMKJHIDEGFEDEDEFGHHIKLLMNNOOPQNQOMMLLJKHIIIJJJJKLMNPQPSSSSQPNLOLKLIKKILMNQTUWXYYYZYUTQPPONMMMLOOQUXY\^\ZWQPMLLLMOSVWVUSRSSTUTSSUTTROLLOPPTXZWRKINTUUQNPTYYZ[ZVQMKPY][WIBCENUTS\aWPSSHFTbb`]KRTOBCGMWWPNMMLIIHHFDDEEDBDFFEGHHIKKJLMNMMMNPOMLKKKIIIHJIKLJJLLOOQQSTTTTTQOPMLIJJHHILPQUVVYZ\][[YWTSPNLMNKJJOPTWZ\[ZYWSRNLLKMPVXYYUQPRTVTSTTVVTRPNMNOQUZ^\SMMRUUSOMQSYWXXXSNJINRUTQJIJHFFJN\e[]_OJRUZVNNBPRLMCBMYWMONLLKJKHGGGFDDDDCEFEFHILLJKLLMLLOMPNKMKJIIKJJJJLKKJLOOPQQUUVVTSQPMLJJIGGIKNRUWXZ]\]^]XWVRQPLLMLIJJMPTYZXYVUTRNLLNOQVZZXUQPTTTTSQRTUTSSQPOPPSZ]\VNOQUTRNOTWXXWUVSMGFIMQQPLOOGFDFQ`gcidOMOPVPQK@FOQUMJOUSNONONLJKIIGGFCBEDDEFGGIIJIILLLMMLMMNMKKJILIIIJKKJJLKJMMOQTTVVXUTQOMLKGFFFJLMPUWXZ\ZZ\[YYURPPNMKKHKJKNQTUVUUSQNLLMLPRWYYXVSQQSSSSQQRUUTUUUSQQTVXXUOOPSRRNRY__^ZVUUOHEFOQRUOONHKMRY^cfkfXVXZ^\aZH@FPTSTSSKQNNPOMJKJKIFFFDEEEFGGFIKIIKLLKKOMNNLLKJJJKJIIJKLJKKLJKNPPSUUUWVTQNMKIGFFFHKMPTUU[][ZZYWVTRNOOLLIIHJINPRRTSSQPMKMMMOQVXYYVRRSRRRSQOQSUXY[YVURSTVTTPOQQRQQW^cb`[ZZYSLGERWVVSOHEKQY\YZbjg^bcbgdeZA?@GIQYXKIPPQQOONLKKJHFHGDDFFFFHJJJLLJKLLMOONMLJKIKJJLKMNKKLJIKKMOQQUUVWTUTOLJIHGGGIKMQTVVXZYXWVTTSQMMNJJKIIJKNQRRRQPOMKKLMOQSUTWXVTUUSRRQPOPRTY\\[WUSQQOPSSSSOORSY_bc_WSRQRROLU_][VRNHKSXYZX]fa\]Z^b\`X@IIHFNOKLOPQPRPRQMMLIIHFGEGGFFHHIJKMMLKMNLMMNMLKJJHJJLMOOMLLIJLJLMPQTUVWVUSPMLJJIHKLNOOSVWWXXWTTSQOONKJHHKIILMQSTSQNPMKKJJNQRTTUUWWWWUSQPPONQTVX\\YUVUUQQRUWVTRQRSW\^a]RNMPTXVRX^^^ZTQNQTSSZ_aca\Z`_]Z\VCFOKFMMJRJPPQSQSQPNMMKKHHHHGFFIIIKLLLLMNMNOOONMLILHJKMPLNOLLJLLJLMQQSVVVVTRPNMKJJKLNOSSRUVUUVTSROONMKKHHFHJJNRUVWURPPMKKKKNQRSTVUWWXYVSPOQOOOQVX]^YUUW\ZWUY\[YWSQQQPQWYPPSWWYWRSSMKKKLQXXRT]bbe`OR]TLMGHONWUQXRNYTRRRSRSQQPNNLMLJJHGIIJKLKLLLNNMMONONMLMKLJJKMONPONLKKKKNNPSTTVVUTSPONLKLNNPRSSTUUUTSQOOMMNMJJIFGEJJORVXXURQNNKKLLNQSTVTTUY[ZWTPPPOMLPSX]][YZZ``]Z\_a^YTPMLHGLOORW[WWVRKG?:>AGQY^XV^cdj_IKPKD=?IXWZ[XWRTY]SSSSTTTQPOOMMLIJKHKKLMLNNMMNMNOPNONLJKKJJJLLNPONPMMJLMONNQRSVVUUTRPQPMNQRRSSSTUTVTSQLLLMMMKIHEFGIJORUXWTQQNOLLLNPPRSSRSVY[YVSPONLKLPTY][\^]_bbb]]__\YTQNJJGDEMSX\ZWUQJC@?@BDKSYYRXb_^]OMPJCCBJWUU[^XZ]^cQSSSTRRQPPQNLLKJJJJKMMNOOOMNNOPPPROMLKIKHJLLMNNOOMNLMMLMNNQTUTUUUTRRRQOQTSTVVUUUTSSOKLLLKMKJIECGILOSSVUSQPONOONOQRSTSTUYZZZWTQPNJJJLSY\\\]^_bca[Z[\YYTPMHHHCBJRX[]ZRMJGECDFECIPSPU^YSRMJPOAGFER[]^a`[[hhRRRSSRRQQOPNLNMLJKNNMMPPPQONOPPQPOMKLKJJHIKLNNOONNMNLMLKMNQQRSUVVVSRSTQPSSUWWWWWTSSNMKIJKMMIHFDHIKNONRQQQOOOPOQPQTUTTUVWXZYUSQOOLFGJOVZ\[ZYZ_aa[XY[]ZSMGCCDDDLORS[\SMQQOOQMFBPYUPT^`]SGFOF8=FGU\b[\`^_bbRQQSSQTQQONLMOLLKNPNPPPQQOPOPQPOONLMLIIHIHIKNNOMMONNNMLLLMOOPSTUVVTRTURQSUVVVWVVUTROMKHLLMLJHFFHIILMNPNOOPMOOPRQSSSUUVWVVWWTQQNLJEDFLSY][WSVZ`a^[[]`\QHC@>?DKNNLMU[SNWXY\[UJHYc[SXbehZELQ?47AJUZ^VX^cc[XPQOQQPRONPMMNMKMMNOOPRPPPNPQQQPPNNMLKIHHHIIKLNOMLMMMNNKKKLLNPQTUUUUTTSQRSTUUVVWUUUQOOLMMMMKLKGHHJLLMOOPOOPONOPOPPQRTTUUVVTUTQPOLHECBGQY][WTTW]_`]]__]PEEA>>FNMPNNRWTQRVXUSQLLXa\[]`ceWBKM@;7?FQ]`[OU]ZSQOOONOOONMMNMLLNOONPPPQQQRPPPOPPPPMLHJKIHHIHKLMMMLMMNKJIIHJKMOPRTTSTTSPPRQQQTUSTVUTRQRPPPPOOLLLKLLNNMOPQQQPQOOOMNMMRRSUUSQRSRQPOMJFDEHPX[[XVTVY]`\\]][QJKIDCHNOPQSSTUTOQSQNKLNX^\ZXZ^`S@GH@:75;P^c]JLXTIOMLNNMJLMMLLMMNONOQOORQPRQQPPPPPOQONLKKJJGHIJLMLMLKKLJGFIGHJKNOQRSRSQQQPPPOPQRSRTUTSSRSSTTUTRPNOMOORQSTSTTPQRPNLJIIMQRTSRNOQPQRPONKJILQVZ[ZXUXYZ[XWXXWTRQQKJLRROQSUSPOKIKRTRSW\ZVV\_\_XLPUNFJ<>VcdZIMWVQVLKKMLKLKLKLLMNLLOQOQRRQPQRQQSQQQPPPOLKKJILJILKLMKIIIHGFHHFHIKLOQPQPPOQPMMNNNORRRTTTSSTVWXWWVTRPPQRSVVYWXVSSTNLJGFGHLNPPPONOOOQQRRRPOQSVWYZ\YZZXVSPOOPVWUSPMRVTQQPTTQKHEEMX[[_^UTW`hb^]UXeWQWOP\ge]JLTW__MKKKLKJJJJMKLMLMNPPQQRRRRRRRRSSQQSRQPPOKLLKIKIJKIJIJHGFEDDGHKLNOPNNNNMMKMMKLNMNRRRSSTVW[[XYWVVQRRSTYZ\Y[VTSQNKIGGHHIMOPOPOMLOQSVVUTTSUXXXZ\\[[YVRLJKPUVWPPMSWTUTSSTUOJLMNRXZ[]]]Y]fe`]]em\UUTYX]]\QJPV]WJHKJJHHJHKKKKLMNOOOPQQQRRQPRSSSRSURQQQOMMKLKJLJIIHHIHGGDECGGIKMOONNMOLIJKKJKLMLMOORSVVW\^]][XXWUVTYZ[\ZZWSSQMJIGGGIJMPRPQOLLOQUWWUUVTW[Z[\\]\[[XTMMORTSQMLOTWUXYWTVXSMPTQMQUV^e^X[]]^_hqpga_X\VTPXPNQSVNKIKIHHIHIJJLLLLLOPOOQQPQRRQRSSSUSUTQSPPPLNNNKKHIHHJHHGFDEBDEGIKMMNNMOKKJHIJJJKKMNOQQSUX\]]]]\ZYWWVYZ[\\YWUTPLJIIHGKLLNQQPPQOPSUVVVSTWZ]]]Z\[[Z[XUSRSQTRPPPRSUUXZYUSZVNLQQPRPRX\ZXVV\`ZYaa[U[^]VVTYTS\XPGLLIJIJIJLLLLMLLMOPNNOOPRQRTSSUTSTUUTSQQQPOONMJLJIKKJIIEECCCDGIIJLLLLLKJKJJIIIILMLOOPRUYYZ\]]][[ZYYZ[]]\YVSQMMJIIJJJJMNOQQRTSRRSUUSPSW\``_[[YZ[\YWTRSRUVWVUTRSXY[ZRPYXOLPOQQLOUUYYVX_eWLNEHW]cc_YZ_aej_<5JKJLJKKKLJMNLMONNOONMOQQQQRTTUVTVUURSSQRQQPMNLLLNKJKJGDFBDCEEFIJMKKLLLIIKLKKKJKKLMPQQTVW[[]\_^_\ZY[Z\^[XUQPNLKHIIKJIKMMNPSSSRQQPPPQSY]_`_\ZY[[[XWTTRUZ^^^ZXWTXX[ZUSZ\TQPQTPHISXXY\_^`[TRIP^]`dcYW[aig_=1KJLLILLMJKNMKMNLNOOOOPNNPQSUTTVWWWUTSSRTPQQONOLLNMKKIGEECCCEEFHHJKMLKLMMKLLLKJKLKLMNPQSUWXZ[^^^[YZYY[\XVUQOMOMJKJLLLJJKKOQRPPQNOPOSUXX[\ZYWZ\[YWWXWVX_ceb^YZWRRW[YV]`[VQPTQGGT[Z[fof\[\YVaXZe]ZZRRYej]=7LJJILMKMKPNMOPONONMOPNONOPPRSTVUVVUTSTRRPQQQPOOOPONMIHHFEDCFFDGJIIKLLMNMNLLNMKLKJKMMMORSUYYY[\[\[[Y[Z[YVTQNPNOLNMLMKIGEFHILLNONPPPVWUTTVUTRUYXZZ[[[\[_f`b[YZZSPVYVVY\ZUTSVSLJTZUV_f^X[[WYd]_c]PJHH\^eS<AKKJMNPOONPPQRPPPNOOONMNOOPRSRUVUVVVUSRRQRPPROORPQONNKHGEEDFDEFGGHIJLMMLMMLMMMLLKLLLNLMOPPTVXZYZYYYY[[ZZVSQOQOQQPQQOMIEBABDEHJMOPRUVTRNLLKKLMSX^_^`]^_``\]\]Z\TQSVPPTWVSUWVOFFPSLKNOPUWSXee^XWTB?;@b]SOGJJLNMOPPQQPRRQQSQQNOMJLMMNNPTTTVVVUVSSRORPPQPRPSPOPNNKLFGFEFECEGHHJJKLNOOPNMLLLKKJKJKLKLLOPRUWWWXXWVWWXVSRPOQRUUUSUROKE@?@@AEILNPQRTSOHFEFHHIQWZ^_``^_`^][a_`\VPQRPQUSQQRRNKFHQROMLNRQTXZ`\`W[YEKDD\^YSGKMPNOOPQQQRSSSTTTQNNOKKMKLOORSUWXVUUTTSQPQQQPQRQQQPMMLJGFEGFEGHHILJIKKNNNMNOLLMJJJHIHHIIJMNPSRTTUUSTUUUTRQNOPUWXXVVTPIEA?>?BEHKOQPPSPJEACDGHHNTWZ^abbb`__abde^TNQSVZUNLPMJGEKUTRUTMFGMX^UOVXXd^OKIM\ZTRNRMPMPORRSTSTUUURRRPOOLLMLMMNQRUVTUUTTRQQQOPOOOQPQRNNNMIHHFGFEGHHHKJJJLMMMMNNMLLJJJIIHGHHILNMQQRQQRRSQRSPOOMPPSUWXXWVQMGCABDEGIKMOOQQMHC@@BGGIOSTWZ`deea_`a``b^TNQSVXTNMSPOKHNTQPRSOFBHQ]^VYZ\\UQNMTQRNKLVNNPRQTQTUUTVUVSRRPNLLMLLLNQOQSSUUUTRQQRQOQMNOOOPOOOLNKJHIGFHIGIKIJLLLJLNMNMLMKIHJJGFGFHJLMNONROQOONLMOKKKMNQRWXYXWWVRLHGGGIKJJKLMOMJE@>ACFILPSTTY_eefc^`\YY[YVTTWUVVTOTY[PIIKLPUZQFGFIR[c]OMMOMPQMHBBE<AMMOORRRUTUWUVUTTSRQNMLMMNNNPORSTTRTRRQQPPPNOOONOPNPMMMJJIGGIIKLJILMLLLKLNNMLJHGGJHFIIIKLNMOPPPPOOMKKIIIIJJKMSWVWYXWVRMMLHJKJIHJKMNLHC?;@DHKNRUWVX_acb_`[YYXVRRQUY\[]ZTU\YOIIMKLRXQGECPZZ`[NSLMIROMOGCI?@NNNORTSUUVYVVXTTSRQNKLLKKLMPPQRRQPSTRQPORQOMOMMNLPNONPNLKJLIJKMMKLNKLMLMMMLKJIHGFFIIHKOOOSRQSRPNMKIHIFGGIILOPSVWZXWUROLLLLJHIFFHKLKIDA?BILONPVXUZ_d^\[YWVWYSLLLNUY_bb][YUOGEEDGMRNNH7Kj_VTRTKFEMUOFKIJMPMPNOORTUUVWWVVUTSQOOMKLLMOOMOQQQPQQRSQRSQONNKKMKMMPPOMNNMMLJMLLKMMMMKLKLLKLKJIGHGGJKKPRRUWUTVSQRNKHHFDEDGGIKNRTUVVUTROMMKKJGEDCEHIJIGGEFKOONTTVVW]\YUSRRRTROMJJJNSV]`YUTURJFDDKTZSONAMc[NPQSMKMQJHCJILXYJLNNRSQSVWWYWVUSSRPMNMLLMMMNOOMNPPQRPRRQQPNMKKLLLMPQSTQQNNLLMLMOOMKLMMMLKMLJJHFHHGILPRRXZZZYWVTQMHFGEDEFFIIINNRTUSSPPLJKJHHECA?@CEEGLMMMLMNPPSSSVXWSLKJILQQPMIFIPQRUXSPOOOPMGKSVYUWZONTNDM[Vb_TSV[PGFOe`KKONNQSTTVWUUWVTSQPNMMMMLLMMLLMOOMPRRQRQRPRPLLKJLNPQRTTRRPONMMOMLMMJKJIIIIKJFFGGGGKNPTW[[]][ZWSPOJGEECEFFHJJJLOPPRQONMLKJIIFB?=>ABDINTTRPOMOMOPSTUSRMJFHLOPOLECJNPOPTQPOJLNJGNPNOPVWRUWRMMWbb]LLSXPIHU_bIIMMNPPRUVTVVWVTTRPOMNPMKNLLLJKKJMNMRRSSSROPLLKJKNPRUUUUSQPPNMMNLKLLJHHHJKIHIHEEGIKMSWY]\^[]XUSNKIGDDCCEGFGJKMNNOMNMNNMLLKJJE??>=@EJOTVVTQONKLMRTVWSRKIJMMOPJDBEIKMLIINSMMLLORPIGMQNIOWY\[[b]THITTLT\_ejIHKLNQQRQTWUVUTSTSQMNNMJKNLKLIJLKNNMQSTTTRQOMKKKKNORUVVVTRRQOONKMKKJHIIHIIGGFEFFFGKOSVY\[[\XUTRMJIGDDCBCDFGLKMNNOMNNNMMLMKJKHCA=<=?DLTXUSRNNNMMOUWXUQMLKOONLJEBDEIMKDHPXXVPNQPRQKKRSSTSWVXW]TNORNQRVY[biIJKKNOQQSTUUSTTRSQONLKLKLLKLKJKJKLNPPTTTSPPPLIIIJOPRUYXUTVTQNONKLKKJJHFFGFFEEDCEFGJMRUWYZ[XVSRNNLHGFCAAACFIKLOQMONOOOQPLNMMLJGD@==?BIQUTSSSRPPPSSWVWUQNNJMIKJJHGGFGFES\_b_[[\Z[YRT_`ce[OEGJRVUSLOUW`e`\aHHGIKNOQQRTTTTSSPONNMMLLMJLMJLIJLLNORUTUSQPMLJHJKMQSUVWWVSRPNNMKKJGIHFFEDDDBBFEEEGILOSTUVVUURNNLMIHFCB@@BEIKQQSQQPRQOPPNLLNNNKHD@?@DLRVVTPOSUXWWXVYXVPONLLJHJLLIEA@@EVab`_]``b_SQZ[Zbc]SJLFIQVZWYX\`dcY[HIJJKLONOQQRQRRPOOOMNLKKLLKKLLKKMNOSSRTUSSPOLIHILLORTUXWSURQOLLJJIJIHHFDCECBDDDEGHILPQRRTSRQMNNLLJIFDBACGILNSTTRSQQPQOOQOONORQNIFECGLSXVTQOSWY[ZYXYZXQLNQPMLORRLF?>=?S_\YXWXXWWPQ[]XTZ_TFRTWSPQPY\b^biW^FHGIKJLKMOPOQQQPONOMLLKLMKKLKKKKMONQRTTTTSQPKIGGJKQRRTTUTQQOMLJJKKHHIHFFDDEDCEIGHJJLMOQOPPPMMLKJIHJIIHHJKKPRTUUSRQOOQPONOOPSTTTQMLKKOSWWROPQVYZ[XSVYVPMQRTSRQTSLEA>=@QZ[YXWPPSUUQUYVSSWQIJQPKKUPXY\dafXYEIIIHJJLMOPOOOPONNMKLLIKLKKJKLKMMLPTUTWVVRONLIIIJMQRTTTTQSPPLMLKKJJKIGGDEFEFHEEHJLMLLMOLLLJLKIIGJIIJLMNNQSSUUVUUSQPQQOOOQRQUYYYXUSRRRSTRPKKOSUXWSONOOOPRSVVSSSOBA@><>HMNOPQJGPZbbTJKHHGDIIJLTQKJYW\^\YMPFHGJIHJKJNMMNONLMLMJJLJJLLJJKKMMNQQSSTVVSRQLLJGHJMOPSTRQQQNLLKKIIKIJKHGHGGHGFHJKKLMMLJKKIKKGGGGGHJKJNQSUTVUVVWVVSRQPOOOQRRSWZ]^]Z[XTUPNOLKJMORRRPIIKJNLOQSQQQMG>:<>9=DEEGHIHIQ[_dXIJMQJFG@ELPNEKQWVTSRLPGGFIIGHIKKJKLNNLKKKLKJKJHIKKKKKMNOPRURUVVTQOMKIIILNORQQQPLMMKILLJJLJHKIFGGFGHHJLMNNMJGHGHFGHGEEFHGINRUXWXXYXXWWXSRRQRQQQQSWXY^a_\ZYVRQMLJIKKNNMMMJGHGJJJIKPQPGA=:===?GLJFHJHEP]Y]XOWXOOSKKPWXRUVLJFNOVYYHHIIGJGIHIJJJKJKKLKJJKJIKJJIHIKNOOQSSRSTSRPLKIFIILNPRSQQOKKJJJLKJIHIIGIIFHIIKLNOOPMKJGFDEFEFEDGEGIILPUYZZXZYZYVWUTSRRQRRTTXZ]```^YUTPNMJIHJNOKGHHIGFDIJLIJOOOD>>==?@CFLJFJMGCT][[VUWXSOUTRRU\URXNFERPXYWGGHGGGGIKJJKLKLKIJKKKLKIJJIKJKLNNNSSRTUTVQOMLIIIGKLMPQNMMJKJHLHIKKIIIIHIHHKLMPONQPMJIGDGFEEEEFFDGHKKPUVY[\[Z\YZWTQQRQQSSVXWY]^_`[WSOMLLLLHLMJECEFHIGIKLRPOKKIB>@CIJGHEDMNJONMYbcdbec^WLPKKPTZ]\_]^RVY\YTIGHIGGIHKJHIJHJIIJKKIKJIJJKKKKLMNPPRTUSURRNLKLHHJIKNNNNLMJHJJKJILKJJIHGHHHJNOPPPPOMLHFEDDFFGGGGGHHHMPRUX[\_][[XXSOOQQSTTWX[[[__]ZTONLMNMMLKKGDACFLKNKMOTUPOLJB>@FPTOKHFMKGJNT\[[^bjgabYROLNNRXZXfcXVPSSQJHHJHIGGIIIJJIHIKKKLKIILLJJKKMMMOOQSSTTRRRNMKJIGIHILNNNMMLJKLLMLNMKLIHHGHKMNPSSPQQNKHHEEFFFIIHHIIJJMNRTWXZ^a\]\VTPNPQQSWYZ[Z\`a^YRKKLLNQOLKJFDBGMRTQONNRTRQPOG@CGQVRMKJDCFJMV`d]Yenkhg`RIOYMPPRQWVKR[TRRJJIIIIIHIIIJLLKKKKKMKKLJLLKNMKMOOQQQPQROPOOJJHGGEHKKNMLNLKKLNPOQPNNKJJJJJJLNQRSTSPMLJIIHEFGHHLLKLLJOOQSTVX[[^^[XUOPQSSTUWXX[^``^XPJHJOPQONMKIFJOTWYTQKLOPNNPLHFGLTVROLKA=@JKR^e]V_fddd]WLRZWNMRQOPIPWTOPHKKJJIJHJIIKJKLLJLLKJLLJMNLNNOOOPPPPQPPNOMMIHFFEGHIJLNMOMKLOOOQRSRQNMLJJJJLPRRTTSQOMHHIGJJKLKKLMOONPPRTSUVYYZ\ZWSRQQSRSUVVWXY\]\XQJIMRUTRRRQPOQVVXWROJHKKIFCDHMPUTSUUQMEBBIEAMUMIYb_a^WUZ\a^YVNS^T[Y_`QTJKKKJLJJIJJKKLMLKKLMLLLLMNNNOQOPOPOPQONMKMKIGFFEEHILKMNMNOPOQRRTTTQPONMLMLLPRUUUVSOMKJHJJLLMKMNOQSSUTSSSSUVXXYWVSQRTTSTUUUUUX[\ZVQKKORUWWSWWVUVXWVUTNIFJGC>>AJOVVPOSTQQNJJH@?FNKGU`__\RV`a__^YWX\S]dolWYKMMJIKIJLJJJKMNMNLKLLLMLLLNPPQOPQQPPOMMNMKIHEFDEEHKLMNNOMPORUVWYVUTRNNNNNOPPSVVUVTQNLKKLKMNLONORSTUXXVTTTUUWWVXTSSRTTUVVWVSRUWXYUPMMQUUWWWVWVSVUSSTRSMKLGA>BHMRTTOMNQMMSSPIADKQUWX[XY]UU\ZRVVRXSTTadgfOQKKKLMKKJIKMLMLNLMMMKLLLMMMPPOPRQQRQOOMJNJHHIEFEHHHKKLOOOMNPTTWYYVUTTRQQQPPSSUWXYWSRPMKKKJMNNPOQQSTXXWVTTRTUUWVWUSTUTTUTUXUTTTXXVTQNNQUWXXYVRTUSRROSUTOMKGC@ELPUVUPNMIILRWRKCGOSX[_]VUX]ZXWKMTTXRSRa]``QOKLKLLKMJLNMNMMLMNNNLKLMMNPOPPPQPQQPOPMMKJHHHGHEFHILKLNONOQSQSUXWUWUSSSRRTSQVXWWXWVSOOMONLMNOPQRRSTXVVVSTSTTVVXVUTTUUVVWUUTRTVXYWUQNNPTWYZZXQQTRRPRUVSMKKMICGNORTPJGLLOSNQOJKPOPSQRMMPOUT]YLJAMac_cbdg`NKKLMMMMMMNOOMNNNOONNNNLNNNPPPQQSQPOPPNNMKJHHIIFGHIJKLOMLNPPRSTVWWUUUSRSUSTVXWWXXWWVSRPOMMMMONPRSSTUUTUTORSUSWVVVYXXWVVVWURPPSWYZYUQOOQSUWXVRQQSUSSVYYRKHILJGLNNNSRHDKQUSKJKJSWQLNQOIDFKKTc^PI;Hdekjfee\EFLLLMONPNPONNOOOOPNOMNNOPOOPQQQSRRQOONLKKIIIGFEFFHJIMONMNNPRSVWUUTSSTSTWWVVXXVXYVUWVSQLJMMMNPRRRRTVTTSQQPSTVVUVWXXYYXWUSSQNOQT[[XVROPSSTTVUQRRTWVWWZZTLGIILLMOQQTTOMKJLIEENUWVROQNJLFBHOWc_JMLLeffa_\e`DGKKNNNOONQOOPQQPRPOONPONPPQQPRRSSRQPONKKJIHHFIGGHIJLLONNQPQSSTUUTUSRTSUWYYWXXXXWWWXVTPMKJKLNRSSRRSSQQPPOOPQTTTUWUVWXXUUVSROOPTYZXUSRSTRQRRSRQQTVWVWZWUOHHHKLLNPRSPRRJIIEBGQZWQPQPIGOPIKV]fZCIQPggeaTQe`KGLKNOOPNOQPQRPQPQQPPPPPPQRSRRSRSTSPQQNKKLJHHHHHHJJJLMMOMNPQQUSTVUSSTSTUWZYWWWUUVWYXUSPMKHILLNQQSSSSPPNONPQRRRSRUVWWXVUTSSROPRTWXXTSTTTSRQQRRSQPQSSTXWURMJFIJKIKNNNPRRPRQONSY\YTNGFIJE>BNTWTOORRjnfdHU`aLNKMMONOQPRORRPRQQRQRQQQQSSSSSSSTSSQRQONLKKKJHHJIKKKMNMMONPQQSSRTUSSTUUWYXWWVVUSUWYXVSOLIHGILMOQQSPNOMMOMMPQPRPQSUVVVTTRPQTRQQRUXXWWVUUTQPQSTXSLJLOQVWVTSLIILKIIJLMQVYXWWYWX[cfWKIGJIB9=JIIMSWTTgjhgOT\\JQKNMOOOORTQPQRRRRRSSRRSRRSSSTVTTSRRPPPNMKLLJGJLJKJKLLLMPOOPQQQTUSTUUVVXYYWUTSTTUVWWVTOLHGHILOPRQQPMMLLLIKMNOOONPTTTSTRQRRTVTQRUXYZZXWUTSSRTVWQKGKOUWXXWTOLLLILJILOV[[ZVTY^\ZZ\QFMQG=?@HUNIKOTUTcbe\STUUNMLNMNOPPRQRRRSRRRRTTTRSSRVVTUUUUSTTRPQNMNJMLKLKLKKJMKLNNONPQPQTUQSUTUWXZWVTRRRSSTVVSRNKJHGKMQRQQPPNLLIIJJLKMKLMNPSVWVTSUUVVTRRTWY[ZXXVVVVTSUTQIGKNUWXVVSQNLJIKLLRW\[[YTPW\ZYTRNGOWC29=ERNIKNUYZbdZUW[RXPDKNMMQQRRRRQRRSSRSTTTTSTTVUTTTVWTTSTSPOOOLLNOOLMKLKMMNMLOOOPPPRRRRSTWZXXWUSRQRRRSTTQOMKKJJLORSRQQQOMKIJJIJLKKKNMPTWYWWWVWWURSRSWYYYXYZYZZVTSTQJHHMQTUTQOMJIGGHNRY[\XSTROSTVWRPQNRWK>A>>JHAEQTS[[[TWV\a_TLKMONNQQSRRRRSSSSRUUTVUTTVVTVWUUVTUUSRRQOOMONNOOMLOKMOMOOPMOPOQQRQSTWYYWUSSRQQQQQSSQPNLLLMNQRUTVUSQPLKIIIHGJIJLMQUYYYYYWWWVTSSTWXWVVY]]^\XTTSQMKHJPSRSNIGGFGEFNXYYXTNPPNNSXTMMNNRTOFB=ALE>AMMOUWUORR\hc^[MLONMPPRQRSRRRRTSTTUVVUUWWUTWWTUUWUTUTRQQPQNNPPNNMNONOPOOMOOOOOQRTUUUVVSQQQPOONOPPONLKLMMPSUVWXXVVQNJIHHGFGHIKNRVZYYWXWTVUUUTVVVVTTV\]]\YTTTQNMILMPROKFFGFFEHQYYZ\XSTOORXZQMQSSSPJB@=GSGDFNOMOUVTS[abc[VNNNOPOPQQSQRQPRSTTSTUUTTVVUUVVUUVVVUVSSUSRQRQPPNNMPPORPNNMNNNMOQQSUTTTSQPNNONNMLLLLLJJLMORTWWZYYXWQOKKHIGGEHKLPSVUWVTSTUSSUVVWXYWVWXZZ\[ZWTUPOMKMMPRPJEEFGHHJTYX[^^ZXQQW\YPNUXVRME=>>IYPLQMPPUXVY]ij\_ZZNOOPPPPPPRRQRQRSSSTVTTTTVVWWVVWVWXXWWWTVTTSTRRQPQPOORQOOOPONNOOPQRRRTTROONLMMKJIJIIJIHJLPQUVY\\[YXSOLKGHFEFFILNORQQPPQRRRRTWYZ]]\\[[YXWVWWTPMNKLLQSTRMFBEHKLOUXUUY\ZTMNV]]YVWTQLHKKJNTXRMVORY\[ZZ_`dVXSVPMMPPPRPOPRPRRPRRRTSTTTTTUUUWWWXWWXZWYVVVVTSSRSQRQPORPPQQQNOONOPQQPQQPPONOLJKIFFGIGHHHHLOQTVZ\\]\YVQLJGEEEFEHLLLMMKLOPPORRUZ[]^_cb_^YTQRSSOKHJLMNQSUQMECEIMNRSSROQTTRLKT[\^\ZRQNFQ^_^XRONUVYYTY]]YO[UUJGPOPOQQRPPPQPQQPRSQSRSSRSRTUVWVWXWXYYWVXXVUUSSSSPOQPPQQSRSPPPPOOPPPNPNMNLKKJIIHEDEFFFHIJKMOSTW[^^]XVQMJIEFEFEIJKLIGHKMNOOPRUX\]^bdec`YSQRQOJGHIMOQSSUPKGFIMOPPRRKIHKMONKNRTWYYQQVONY_ZMLPNQTY^XZ^YQQSQUMEPQSPRSTPRRQRQQSRQQRSSRRSRTVVVWWWYZZXXX[WXUVTTTROOOOPRQSRSRRQQRPQPONNMLKJIGFGFDCDBCCCGIJJKLQSVY\\\XURNLIGGGGFHHJJGGGJLORRQSTWZ[^`aed_XSOOMLIGJLOPRUTSOMKILQOPQOPHCEIIKLIJMRTWVRQVZQLW_RJJAJU[ef^]TOWPSQBAQPQRRTSTQSRRPRSQQQQQQRRSSRSVWWWYYYYYZYZWYWUUURQOOONMOPRRQQRRRRQQOOPNLJHHGGGEDCBBACCDGGHIILMPTYZ[ZWURPMJHIHHFIHGHGJJKNQSVVWXYYWYY\a_]VOMMJKJINQTRQRSPNNNPOLMNLGFFEKQSSQKOVWVXUTRQVVUX^TFC=CQY[a\\UQXUSK>CRRSRTSTTSRSRORQQQPRRPQQRSSTUWWYZZYZ[ZXYZYWUTTRPPONNMNNPQQQPRSRQQPPNLJGHIHGFGDBBACCCFHFGIGHJMPW[XWWUQONMKKIKGHEFHIJKOOQUWY[[ZXTSUWZXVRLLKJJIKQVVSQPRNQRTWPIHLIB>CITZ[[UPW]\ZXVSNMNX`YVOEDCCOSPTTW[TPOJE@DTUVSUTUTUTSRRRRPQPRRQQQQRSSTVWXXXY[Z[ZZXXVVUURPONMMNNMPNQRPRSSQPPOMKIHGHGFGFDCBACCDDFHGGFFINQVXXWWUSPNMNKMLHEEDHJLMOPSUY[[\[UQOPSSURNLJJKKKPTXVTRRRPORUUPIFLLC<?FSXVWSOV[\XTRQRVZZYXWSMJEEQSMOTRYUMQPJCGTUTTUUTUUTUSSTSQRRRRQQPQSQSTUVWYWYZY[[XXXVWVSSPNLLLMMNOOQRQRQQQQONMJIJHGHIIHEDCBCDEEEHGFEGJMQVW[XVTRQONMNLLHFDCEHLMLPRTWYYYWTPMMOPOMJHHILKMPRVXVTUSQPRRQNIINLEB>ANWSQSOT[\UPNQU[\UU[\VMOIGMMDIWXVRUQUPDHTTUUTTVVVWUTTTSRRRQQRSPQRRTSSUUWXXYZXYXYYVVUQTQMOKLKLNPRRSRRPQOOONKKKHIKLKJHECCEDDEFGFHFGGHORUYYWWUQONOOOOJGDBACGIMMNNORTUTQONKIIJIGFEGHHIJKNSUVWVTPPQONLKJMKJJHHRYZWQIKSUOLKONPVSRX]QFIDHMIAFWQNLQQKHHBTTVVWVVUVWVTUTURRRQQQQRQQQQSSTVWVVYYZXYWWVUTRQPOOMLMMNPQRRPPQONPNLLLLJIKKJKIFDEFFFFEHGGGIKKPTUXWWUTSPOQPONOLDDAAFJLKJIJMPPNLJIGDA@CDCCCEEFFFKNRSVSROKKKMIJIKNQRRUW[_]PCBCHIC?HLOSTWZ\R@<ENKFDHPGJFIO><KGSUUVWXVVVWVVUUSRRQPQRRRPQSQPPRVVTVXWYWWWWVTUSQPOMNLMNPRQRSPPNMNMMLKJJKLKKJJIHGEFEFHGGHHIHKNRUWXYWUSRQQOQRPSLECACFHJIIHGJLKJJGEB?=<<>?@BDDDCEJPSVVQPMMKMPNJKKNSRTSX\`\LAEFHLLEDKSSV___TB;@D@DEGLMFJLSE=LDTTUUWWWWVVWUVUVUTRRSPRRPPPONPQRTUUVWXYXXVTRSSSONMMLNOPQRRRSPNLJLKLKJJIJKLKJJJJGFGGIHIIHIJKMRVXYXVUTTQPPPSQOLHBADGJJHHHIIIJKIFA><9:;@DCGJHHEJNRXXUROPPOQTRPRTSTQSSW]`]LBFKKMNMJJOT[cheQ<99:9>FLVQGGIKBCNKSSUUUUWVYWWVVRSVTSRRQQPNONNOOPPQSTTUWVUVUURSQQPNNNPPPQRSTSOPOJKLJLKJIIJKKLMKIIIJIHIHGIFGLKNRVZZXZUUTSQQPQPNLGCADEKJIJGHKKLNLFA>==?ACGKNQQRQSSUXVQRSRSSSSUTVXWVWXX]^^^QEFKNOMMPPQUWX\_Q>=CC78APYPGMLGBHPSUTUVTUVXWWVWVSSTSSSQPPOOONOONNPQRUUUSSTTSTSQQQQONOPPQQRSURRPNNLKKLJIIJIHIKLKJJJLLJJJHIHGJNOSWYYYZXUTTRPOOOLJGECEGHJLJJKLKLONJD??AFJLOPUWVZ[[ZXSPNQRUWTTVVWVYY[[__`\XYRJINRSOOTSYZOKLNPSTSO<;4CRQNLX]JC][RSSTUWUWWVWVUTTVUTSOOOOMMNLNNMOOPQQSRRRSRQPOQPPOPOOOOOPQQPRPNNMLLMKIIHFGIJJJLLMLKLLLJJIJKNPTXYYYWXWUTPOMKKIHFEDDEIJJLLMMNNOPLD?AFKNOSUVWY_`_YUPMNRRTWUVUTXY][[X`a]XVYPGIQVXSLPT][NLTVRUSQJ7<;GXQNLQXEE^]RSUUTTUTVWXVWURSSSPOONMMKKLKLMMMNPPRRONPONOMNPOPOONPMPPQQOQQOPPOPMLLJGGGGHKLMNOONNPNKMMMMQQUWXYYVXWUROJJJHIHGGFDFGKLMNNMOPQPMGCFKLQUTTVTW\^][QMLLOQPSTVUWVY__XU[ZURTVG>JTUWPLSUYZSPRUTURTK4?KQUWVQKIIJVTTSTUUVUUTWVVWUSSSRQPOMNMKJJKKKLMNMNNOLMKLLMLLPNPOPONPNNNOPRQPQQQROMLIGHGHIJMNPPQQOONNNMORQSSWVUWUTUROIIHGGGHFHGGIFJNPOOQOPRPNJHIKOTUTTUSTX[YYUPNLQMONSWTRQR[ZURRTOQZ[MCJQTUURRXYZ[PKLORNRL;FOPYUVONNJGOVUTUTTTWUUTTUTTTSSRQQOMKKKIHHJJIKLMMMMLJJJJJOMNOMPOPOLLMLMOOPSTSUVPOMJHEEHJKMPQQRRSRPPOQQRSTTUUQSQPQMLGHDEEGHILJHJJLLMPRRQSSQOLJKOPQUUUUURRTVYZVPLJJLPVYUNHJLPRQOMPR]_QKNPW]_]VSWZZXTOKLOOTY]`SKQTKOXSMQ\STTUVTUUUUTTTSRRRRQONNJJJIHIIIJIJKKKJHHIGIJLLONONPMNKKJKLNNQSUVTUSPMJGECFIJNPRTSSRSROORUTUTUTSPRONNLIFFCCDDFIKKKKLMOPRSSRRTTRRRQPOSTUUUTSSTSXYVPJHHMQXZTLIHJNPNMLOT[YMJJLSY`c[UZYV]ZOKKRPQ]^\WRJVLOSSRW\UTSVVTTTSSVTUTTSRSRPNMKIIGFIJGGILJILHHIIGIHKJLPNPNNNJJKKIKORUUWZWTPLIIEDFHILNQTTSQQQQRSWUUXTSQQQOMNKJGFFCDDEGKKMLMMLPRVTTVTTSRTSQPPSSSUUUSSSUVXQIILQSVWTPLLPSLJMNSTUPIGHFMV\a^_caZVRPLBIOT[\YYUKKNZ[VWONTSUVWVUVVVSSTTSPQPNNMLLJHHGHJHHIJKIJHGHGFHIILNOPNONLHIHJJLORSVYYYUQMJGEFGFHKLPRQSRQRQTVWWXXUVTROMLLLJKJGECCDILKLLMNNRTUWWUVUSUVTNMOORTSUTUWSUXWTRPQURRQPRMNPTMLPOQRQMLPPLPSV\^_a[VUUWM@BPVOWZTSQFGX]SWIJUVVTUWTVUUSTSSTRONONLKJIHHGIHHKKJKJJHFIHHGJKMMLLONMKJHHIKLNRTUYYXVQMKIGGFDGKKMOQQQORSUVVWXXVURQOONNNMKKIHEEEEILKLNKNRTXYYWWWVWVTNKMOTVXYTUVWZ]][ZZZYSLHKKIGLPORTRONNNX`b_TNLLSVTQT^bdZNQVVNLOWQM>DPQSOTRWUVVUVRTTUWURQRSONPLKKHIIHHIIIKILLLJIIHHIHJJLNLPOONLJJJJMMQRVYZYYVSNLJFFGGGHLMLMOPPPSWYYWXWWVRRONOPNMNNLHGFGFJJLNOONSUWXXXWVWVURNLLNSZ]\VRSV]bdb`^ZUOHCFHEBCIOTTQLMJN]egfZSOFKUTR[ba`XQSQMORSPXS=ALJJHJQVWVVWVVSUVUTRSSQPOOMMLJJHHHJLLKLKLMMKJJJIIJLKNMMNNMLKJIKMPQSVY[XYXVSOLJHHFIKJLLKKNQPTUVXWXXUSSRPPOQPOPQOMJIHJIJNQQRTSUVWYZYWVVTPNJKOTY\\WPSVYbdb^YTRMHFIJFA>BKOPOJLNS^fcaXPONMNRQ[dbbRDJNQ^[QLUZOJE?@CPW