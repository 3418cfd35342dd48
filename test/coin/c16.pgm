P5
128 64
255
LLLMLLLLHBEFIFIHNQHIYZPNLIJKQYRUUU[RBC?BPR]YUVSVRPILMGGDKLLLLLLLLLLLLLLOca^cWOW^_]^`ee_\NHQLHFNIJNBGCJJKLJHFVSXQHEAE=9=?JLLLLLLLLMLLLLLLD@GFJLJKLTLNXWRWOLNMY]XWTSXUFB=EPR^\VURQKLJIKGDILLLLMMKLLLLLLLLN^faaWNZ^`cfgfc\]IIRMDAIGMLDFBEJLKMKNYVYRFB?@9<8:JLLLLLLKLLLLLLLK?AIJNLBCNUUZZ[VULHTVadc`LONSGDBDXVOOQXYSNPEHDCGLLLLLLLMLLMLLLLLNaed^SPSXTZeb]`^[NPLOHEKIJJJDFIEDFFHHTUSOFFB=CB=<KLLLKLLLLLLLLLLJ;?FBIDCCPVTXQSSLPMOQaae`JPUOG?>BYYOUSWVVKMADE@CELLLLLLLLLLLLLLLOfaf_POSRR[^\^e_\PPPNAFIIBAIDDJH@DDGKTTNKDG?=@<>>JLLLLLLLLLLLLLLJ7;;7<8>?QMNK=C@C][PSWXXZEJNNGG9>U^XXNIKHA<CGC>CHKLLKLLLLKMLLLLLN_^\WX^YYQOPT]``_MKQND@@ANOVWLKF>FMGFPPVUKELFA=:<JKLLLLLLLLLLLLLJ<48898=>KNJJ;:AF_bSOTU[SKIIHDB=BUZSSNGIM>9EEC@GDKMLMLLLLLLLKLKLNW\YU[ca\TRTT\Z]]QPPMKDCBMLRYJMDDKHGIOLWVIIIH9:7<JLLLLLLLLLLLMLLK?:24ACCDNNSSLHF@[XOR\\^YMROOB=?CLTNJTSLG=@GBIDJEKLLLKLLLLMLLLLLN^e\X[[ZaY\\_daYVLKGJIKB@HITWOOIDNIORRQQMAAID;=EGLLLLLKLLLLLLLLLJ;=78B?AIHNTPKMGBSXUPU[b[LHNOFBA<KOGJONKL=ABEGEIJKLLLLLKLLLLLLLLNZb[ZXV^`ZTW\`cXSOPLKHFDCLLZZQOKGGIQNUNPUFDDG@?GKLLLLLLLLLLLLLLLKDF=>MONUIFIKDEFHNXWOLTWR=9:;A<;=PQDDILON>=<ADFBILLLLLLLLLLLLLLLLIMFINOQRA:FEHK=@>AGF?9:8GCNIRSZQDCFHKIMRWSHI]\ZYMLLLLLLLLLLLKKLKDIDCKLNPOIGOHKKMRRUSMPXP@74;?98:MPGJFHRP<96;BBCEKLLLLMLLMLLLLLLLKLIDMJOM@9JHDF>:;:A<9:95CBKMUU]WKHF@IHKUYXHJde[YNLLLKLLLLLLLMLLLPIBDGEHFIBDEDAHGNUKGMSJMA==B=6.1GOOYOMRT:59<EBD>JLLLLLLLLKLLLKLMRQSSNIEEGFIJ;9;@9:=>:116BELJSXVTEAG@IJMOSROM^c]WMLKLLLLLLKLLLLLLQOFBIHFCBIIED<?@NTHJMNGL>@<><911EKPWNPTR;9;<GF=>JLLLLLLLLLMLLLLLNNQPJNABDHHB?=>>>7B=:958IILRTUXYICADQKNMUSRPae\YNLLLKLLLLLLLMKLKJIJJII=?GLJJA>A?ILMIF>AADJHIMKCDIGIKLFOOFG>B?>94ILLKLLLLMLMLLLKKEEJIDAA;:?=<>@A?JCIG@<CGYZYZXXb[EC?JWWPM[_^ZY^ZQLLLLLLLLLLLLLLLLIKOPKD=AKMMKHB@@EHHH?<@?KNEKHF@BFLONKJLMHIDD@:14ILLLLLLLKMLLLLLK@>BHFEE@<=><=ACBIEJNEDGCSU[`]X\ZH@BIPQJP\^daYZYWMLLLLLLLLLLLLLLLQRLOJH@CHPHJJEAEIHGF:9>=EKJIBHJGQOIKKJKLIHGC9757ILKLLLLLLLLLLLLKEF@DEBGD>ABA@?FJC?B@DKMMQYZW\_ZVJDDGJLLM^beaSRYYMLLLLLLLLLKLLLLLOOMNPOCBKMEKJHCDIIGF=@==JJIBADJHRRHMQKLGDCKA::;5ILLLLLLLLLLLLLLLIEGGIAFC>>@B>DGJEEEDGJPIPOUT\^YXHEFJMOEF_e`]PSTSLLLLLLLLLLLLLLLKHOLK[UKKPRKQRPXX;267<>:<ILE?@FOOKHACHF@?GIMGCJNHKLLKLLLLLLLLLLLMQOQSXTRL=??AAGLPCIGGPOOL=@BBDA@=EHHFORJIZ_[ZUZYPLLLLMLLLLLLLLLLLKLMNYXTNUWMOWTWR3415;>9<LK@FADILLGD?A>=>GLGCDINJLLLLLLLLLLLLLLLMUUQWWTRVB?=>EFOLDAKKSLFH88??E=8<DGHKKKOO^[WTSVYWMMLLLLLLLLMLLLLLMRRRUXQORNYVXVML2265898:LPGFLGBGQJBE;DGCFGOHFIA@JKLLLLLLLLLLLLMMXZXWPV]_JA@BIGGBE@GLTNGG8;4:>>=?ABCHPJGE]_VWTQRVNLLLLLMLLLLLLLMLRTTSQSOOQJSTWROG3892499<MLICJMFLTLDIADGDGKQNJFADKMLLLLLLLLLLLMLMUZ]UOR]YCFHAMNKCGEKPTLJJ8<;;>?BAHFDEMLGF\`YYSRMQLLLLLLLLLLLLMLLN`cZXRRLNMINRRSHJ>B8<968@FOXULPWPONIOEDGILNHHHLGEKLLLLKLLLLLLLLLMUXbbPTNJIGDDSMIJIKDDMNQJ8><::=IJTTJDJKEKRQXTMOKJLLLLLLLLLLLLLLLN`b[[LIJNNHLQVRNIFC=?>7=CLITXOSVSPPOLHFILIHFFLLJHKLLLLLLLLLLLLMLM[V`[OOLOGGDDSLEJIEBHOOPI9:@:<;HGNTIFFCHKGIVUPLQMLLLLLKLLLLLLLLLNb`a_RNIJGGNMPPZRCEDHBB69ROMTKHMMFKPQDHIMGBCIFFD>JLKMKLLLLLLLLLLNZUQPNMQSIJHMQQONDB?HTTQL:863FGCDCFQMHCBJMLOHTTPQLKLLLLLLLLLLLLLO\\ZWNRQOEEJLJKXWGHEAEC6:SQRNOOHFEKTNHBMHHFDGBA?>JLLLKLLLLLLLLLLMTXRMHMVXNLIHRUNICD?BWQQN4218DFGIBITOKFCGNOPNTTPPMLLLLLMLLLLLLLLLJJJJEKHGEE?CICHKPTTNKKXVSQNJNRVSLLKHIGKJJEGG<7=@KLLLLLLLLKLLLLKLF;8:=DBEHKPPHAKF<:>>ABC@@BBFLFHMLLOLIKSYeee^Y\[QLLLLLLLLLLLLLLLLJGINLIBE?>ECJELNSWRPNK[XXSOSVZ\SKGOKCEDHKKJB7;::JLLLLLLLLLLLLLLKA;7=>BGENISMA>EJ@;??DBEEEKKFJGMPNNUQNQXY`gea]ZXUMLLLLLLLLKLLLLLLHLTOKDGK@EFHCACEMQPRUUQOX^YRXY^ZLNMFECCCMMG@7;7:JKLMLLKLLMMLLLLLKJ;=IIFHNKPNDEC?AEA?A@ECHKJFOVVTUSWWQLJJ\fWUZX_WMLLLLLLLLLLLLLLLNMQODFGIB>EC?CGHQTMPQOMK[XTSY`c_ONIKIH=;KNJH;<;=KLLLLLLLLLMLLLLKFJ9<NJJMKOTPHIGDEEECGGBFRSLBLOMPVVPVMLJG^cV[^\\YNLLLLLLLLLLLLKLLLJADJPGK:<?>CBDDCGFB=@EIW]]]Z``]OF@EGJ>@IOIHHDCCJMLLLLMLLLLLLLLK@?8@SURLLJQUMKPVNKOQFAFIMQKB88=ESWJLOMLHMQTXcda]NLLLLMLLLLLLLLKLKEBALMKM<=?AFF@A??@B?;AFYa`^_\WSGDBEHJDBKQMEFDHIKLLLLLLMLLLLLLLKEI=ANUMLPPTVPRWUNNSLE>DGGJFG:9>=NUHJMOLKSTT[afc^NLLLMLKKLLLLLLLLIFEFGHLPEB7576=<FKC=FE<BVXX\ce`\NFG?B=AEEHKGELHKLLLLLLLLLLLLLKLKFJ=:JLDHYVORRVLKRMROJJHFBHKL:478QVMPUXNNU[Y[deYUMLLLLLLLLLLKLLLLJD@CEGOQDA976<=;FFD>ID<CUZW_`c]\MGC@=@EEADPNHOMKLLLLLLKLLLLLLKLLJF>>FGEF]ZSURQIKROPOEEIGCHKI?:=;SQNJWXKPW\V[fcZTMLKLMLLLLMLLLLLMMLNPONML=:>@FCDC:9ID@::?KPHMPPHJRVHIGDECLOMNGGFLLLLLLLLLLLLLLMMKIBMJHB;@]XUUYYX\NOLHECCGED@EDHILBFFDGHIKV^\YZSRUMLLLLLLLLLLMLLLKINSUUQML?;C@AA@D:;BFA<=AGIIOPNGFRUNPFECFNQLMHCHFKLLLLLLLLLMLLLLLFAJIF=:>]]WSXU]ZLFILFHCADKC>AJRNHB?C@ILGZ^UWVPPRMMLLLLLLLLLLLLLLMONTMJSPFA>9B?IN?BAA?:?HNQTRG??FQMGJD=?BIGIPH?IILLLLLLLKLLLLLLLK@@GJB;::\^Z]TY[Y@=CDGKILMI@DHEJFHJGCIOKGQYQTVNMJKLKLLLLKLLLLLLLLKMJLLLLJ@@@@C?EGAC?B;<CHKJOKBD@FPPHCAA?DGFGOHBHKLLLLLLLLLLLLLLLKHGFI<77>VW`\PRZVB>KFDDJOHKGIFFKGFFECJMHEUUPOVUPQMLMLLLLLLLLLLLLKHJINTQTQB?BDLJACA>=;LJEDGENPNNRTCCEFBD>BKJBDOGCCKMMLLLMMLLLLLLLLHC;<<;=ETWWTTXQPONKIEEIMKIRSTQXQ?=85?ACIWYRSROLRMLLLLLLLLLLLLLMLHJGJVUTREABIGIF?;@>AMHGBDGONOOTWB?FJGH?GMLC@OMCGKLLLLLLLLLLLMLLKEB99<CBCSUURSTNSMKHGIECHMINWZTXS?<34EGIEQVMLPJJMLLLLLKLLLLLLLLLLJJADJOXOIFBGML>:89:<@ABCCDSOPPKM=:JGECGLKFJLIBHKLLLLLLLLLLLLLLMJ<7457:A@LLPLTUUSJH?APSGHMNSQXUWQ==;=CE?>IKSRLGIJLLLLKLLLKLLLLLLLINEIGFQMHH@IPK?8:<;??<@@EDPRTROI=8GD@AEGNPPNGERSLLLLLLLKLLLLMLLKB;:98:>?NKNNTPWRJHDGRTFIGIJQNQOM:=B>ADA;JJSODJMOLLLLLLMLLLLLMKLLJGEH@ABFTWOUHCD@<AID>BEADI=BQUQIB9DD?B44PTSQ^[_XMLLLKLLLLLLLLMLMSMNRMG=<CEDEJMLNLGGE?CEB<C?=6;>;@CLI@<9;NKEDJPPJKLLLLLLLLLLLLLLKFGAD?EHKXZOQFCIH<<II?CIFFI>BOWTIB9<<?B87UVOK[de[NLLLLLLKLLLLLLLLSKHKGNDCJJHDFOLILLED>@JIBACC9;79CDHH=73;EFIEMPMGKLLLLLLLLLLLLLLKDCHJC?JLXXIJGCLNHAIL?A=BGONNIOKH?AEC;49;FLLO_^`ZMLLLLLLLLLLLLLLLJA@DAGHIHLBE?CIDHIDLOJMKGEDGBC::GG;<7<:@MJMNHFEFKLLLMLLLLLLLLLLKDFKIBEHJYUMOIIONBBFJA>;<KPIKGMIIBDG>:9ACLMKM\X\\NMKLLLLLLKLLLKLLJGAEC@ONGLHEECHGKHELMEDI@EHLA>:7BC><6:=>FKGKDFEEKLLKLKLLLLLKLLLKIOIFLJMLIBKRPORQB>DF?;;;LRKJKJJE<BHDGEIK]WSQMOWXMLLLLLLLLLLLLLLMSOLQBAKIECGPNKB>FFDC<7=ALPRQ::?A>6?@?C<<@@GLELNQMLLLLLLLKLLLLLLLHIFGKJGGHDJJOQOQHEFD?<8=LRNOEJBA==E@CHGKYWYSKTXTMKLLLLLLLLLLLLLLTUPRGIPNCGMOIHD=EEEE:=BEMNRO7:B@<:<<C<44;;EIMOPRMLLLLLLLLLLLLMLKHHEFSSMLCCCCTRPIHHGB<EADURVREBBBDE:9@?CIQUUYSXURMLLLLLLLLLLLLLLKGGILINHJ=>KLHNDAIFLLB?<@LKEEAB<@?>69;948=?FHTOHGKLLLLLLLLLLLLLLLNLEDPRNHFNKFTPKKCCAC=BFEONQPD=>AED<:AADHQXSSUWSTMLLLLLLLLLMLLLLKEADKIMNHADKGKLHAEGPOCGABPNFDHI=<@E<8B;9=>DBIPLEGLLLLLLLLLLLLLLLN\WY_XZVTY_YVacZ[KKGFEKJMIFKOIMHLONHIGNTUONIGX`XYNLLLLLLLLLLLLKLLMOHKIGTQ[aUQKQLSVYZV\c_ZF<9AMKQQRKOQTSHH@DDGGEBAKLLLLLLLLLLLLLLN]_[ZU\ZZ__[WdcYWJJFGIMMMLFKOJKLHRMGLINVOPMJF]\XTLLLLLLLLLLLLLLLMMLFBDCSOc_XXLNKSYVY[]c`]@:>:JNOUTOTSUPKD>>CEFA?@JMLLLLLLLLLLLLLN]cY[Z^ZaccY[[Y_]JKPOX\YVNJGHNNOPUOMKGIKGCGCFYYTPLLLLLLLLLLLLLLLLKLJDDJMPYZWXJLRMPRTS_bYUGIC?HKJNNMSSHLIEC@BDJEABKLLLLLLLLLKLLLLMV`WY_Y[Z_[TTUW]^NOOLTWQPHAABLPRSSRPRFKMIHJKK[ZPQMLLLKLLLLLLLLLLKCEHCJLNQW^[TKQWUNRNU`a^YGEB=HKQPOJTRJLFHFCA?JF@BKLLLKLMLLMLLLLLLIMFJRURMU[RLWYRMEHLPPLPME@=;HKICPTYTHLONQXSW^^SYNLLLLLLMMLLLMLLLNLGEMOUVW^YYZ^YUKMSUWUNMA>>>LPMLPPJC>@E@<;GDOJDHLLKLLLLLLLLLLLKLMJIHOPMMYVTPWWRLFHQQKLQOC;78LOABMW[TKLKKW[PT\ZUSMLLLLLLLLLLMLLLLMODDMUUU[]UWY^\[OSLSUWROEA>?KPKGINKC@ADD@<BFNKKNMLLLLLLLLLLLLLMLJLHJNHCC]\YRTPNIGNRUTUUO?<<=IRFHKS\YOSTOXZ^W\bTRMLLLLLLLLLLLLLLLKHDCOSONPQSQY][YTVIKSTKKILGBINQRKNNNE@?CFEEFNTQNLLLLLLLLLLMLLLLLONJKKNBEY]POONOICGPOSUTQH?BAKKNLKNZ]OOMPV[]YVYSQMLLLLLLLLLLLLLLLPIFDUPMROPSLSZSRPUKMORQLLOHIRPQSNIKI@BFBECJMQTQPLLKLLLKLLLLLLLLMVZ^WX^TUFEFH?DD?216:<AGHYUNKNNX\Y\VXLKMPOJFA@BGKLLLLLLLLLLLLKLLN[a_YVWQS\c[ZKKNQQQTTSSOSSTX\ZXQPKIONOJLLWTMMGHUWNLLLLLLLLLLLLLMMW]XY`bTQCCFF=>?C:254?:HJRUQPPR]_ZXXZGIRQMC>A=9GILLLLLLLLLLLLLLLM[`_^YWWQ[bVWIHLQTU\[QRRSMT[]YZWOEHJOSNTTZYMSKJQPLMLKLLLLLLLLLMLMZXRU_`WUD?AC@:9=:787ABJHUUTPNL[]RVVXFNSUEAGI>@EEKLLLLLLLLLLLLLLMSW]YXUVRX^WPOJQSTV``UWSVSXVVVXXOOQOKTNMTYXRYSRXRMLLLLLLLLLLKLLLMYUOSbeYYF?@B=<8?;7;??>HMRPOOLQU\POZTGIPQG?FG<ABFKLLLLLLLLLLLKLLMUW^ZTUVQ\aSWOMROUV``WW[TSXPOQVPOMRMKPNJNTWTRTRXVMLLLLLLKLLLLLLLNZYW]a\WSD@8:>?DFBHA?618@NW]YUXSTNRXOGHIHSMPJ?CFJLLLLLLLLLLLLLLMNadeeZ]XUW[_^SRKHGMRO^Y]WRLLMKNPVLMFEMNIHHINN_c_aNLLLLLLMLLLLLMLN\W\W]ZUQ@;25@;DHBIHC3038KSXV\YTSSSVUHILHNONL>BFLLLLLLLLLLLLLLLLN\a^^YZUVUYaaRWMHKNJO[Z_UNORKMQPVJECKOMEKMFFO\e`bOLLLLLLLLLKLLLLOa[SSX_[\;27;EFACBD@8:829GJNTRRXSSX^XIJJKMKJQC@AGKLLLLLLLLLLLLMLMX\]ZYZZZXXQUZ\[VLHJJUWXOMMKNRUJMILHKJDMMLELT]cbbNLLMLLLLLLLLLLLN\\UY^\`Y>8>;FF@A>@?::=4=KLRTPQWUSS`[PJMPOQQNEACEKLLLLLLLLLLLLLLN\[WZY]`_YTWPYZ^VHMPLRSONNRMNQNINMNIHEHMOIEJO]Y_aOLLLLMLL