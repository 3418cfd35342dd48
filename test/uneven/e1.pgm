P5
256 64
255
LLLLKLLKGBFEGFIINQHHX[QMMJJLQYRTTT[TBB>BPS^YUUSWRPIKMGFDKLMMMMMNNONOOQQQQQQRSRSSSSRQRQRQPPOPNPNNMMNLMLLLMMKLLLLLLLKLKKMMLLLLLMLLKMKMLKLLKKKLKKKJKMKMKLMMMNNOOOPQPQQQPRRQQRQSQPQQQPPPOPOOPOONNNNNNNNMNMNNMNMLNMMNNNMMNMNMNNONNNMNNMMMMNNMNMMNMMMMMMLLMMMMMMMMNLMLMLLKLKLLDAHFKLKKLSLNXWRWNKNMZ]YVSTXUEB=EPS]\VVRQJLJHKHDILLLMLMMMNONNPPPPRQRRRSTRSRRRRRQQPPONNNNMMMMLLLMMLMLMKMMKLMLLMLLMMLLLLMLMLLKMLMLKKKLKKKLKKLKNLLMMNNMNNOOPRPQQRQRQQRRQQQPPQQPQOPOOOPOONNNMNNNNNMMNMNMMNMNOMOMNNNMNOMNNMNMMNNNNMNMMMMNMLMMMMMMLMLMKLMLMMMLLMLLLLMLJ>BIKNLBBOUTZ[\VTKITU`db`LONSGECEXVOOQWYRMOEHCCFMLMLLMMMNNMNOOOPPQQRQRRSRRRQRRPPPOOONMMMMMNMMLLLMMKLLLMMMMMMLLLLLMLMLMLLLLLLLLLKMKKLKLKKKKKKKLMMMNMNNOOPOQRQQQQQRQQPQPPQQQPQQPOPOPOPNNNNNNMNNMNMMMNMNLNNNNNMNMNMMMMONNMMNNNMMLMMMNLMMMMLMMLMLLLLKLLLLLLLMMLKLKKLJ;?FCIDCCPVUXQSRKPNPQbaf`JPVNG?=BYYNUTVUVKMACE@CEKMLMMLMMMNNOOOOPQQQQQRRRRQQRQPPOONMNNLLMLMLLLLMLLLLKMLMMMLLLLMMLLLLMLMLMNKLMKLLKKKKKKKKLLLLKLLLMMNNOOPPQQQPRPRQPQQPQQRPPQQOPPPPPPNNOONNONNNMMNNMMMMNMNNNMMMNNNNMONNNMNNMMNMMMMMMLNMNMLMMMLLLMMMMLLLLLLLMLLMMLLLJ6;;7=7=@QLOK=C@C[\PTXXXXEINNGG9=V_ZXNJLHA;BHC>DIMLLMMMMMNNONPOPQPPQQQPPQPQPQPPNNNONNMLMLMLMKLLLKLLLLLMLLMMLLNMMMMMMNMLLMNLLLLLLLLKKKKKLKKKKKLKLMMNONOOPPPQQQQQQQQRQQQQPPQOPQPPPPOONOOMNMMMMNLNMMMNLLMMNMNMNNMNNMNNNMNMMMMMNLMMMNNMMMMMLMLMLLLMMMLLLLLKLLLLLLLLLJ<47898>>KNJJ<;BF^bTOUUZSKIIIDB=BU[SSNFJL>8FGD@GDKLLLLLMNNNONONPPQPPQQQQPQQPOPONONNMMLLLKKMLMLKLLKLLMMMMLLLMMMMMMLMLMLLLMMKKLKLLKLLKLKKLKKKLLLLMMNNONPNPPPPPPQPPQPOPQQQQPPQPPPPOONONNMNNNNMNNMMLNMNMMMMNMMMMNNMMNMMMNMMLMMMNNMMMLNMLMMLLKLMLMMMLLLLLLLLLMKLMLLLKJ?832CBCDNNSSLHDA[XNQ\^_YMRNOA>?DLUNIUSKG>?FCJDJFKLMMMLMMMMMNNOOPOPPOPPQPPOOOOMNMMMLKLLLKKLLKLLLLLLKMMMMMMNNMMMNMMMMMLMLLLLLLKKLKLMKKKJKKKKLLKMLMMNNNOOOPPPQQPPQQQPQQPPPPPOPPPOONOONMNMMNNMMMMMMLMOMMNNMNMNNMNMNMMNMMMNMMMNMMMMLNMNNLMMMLMLMLMLMMLLMLLLKMLLLLLLKI:=78B?AIHNTOKMGASYTPV[bZLGNOGAB=KNHJONJL=AAFHEIIKLLLMMMNNMNNNOPOOOPOONOOPONNNMLMMMLLKLJKLKKLKKKLLMMLNLMMMOMMNNNNNNLMMMNMLLMMLKKKLKLLKKKLKKKMLLMMMMNNOOPOPPPPQQPRRPPQPRPPPPQPOOPOONOONNMMNMNMMMMMMMNMNMMMMNNNNMNNMMNNMMLMMNMMMMMNNMMMLLLMMLLLMMMLLLLLLLLLKLKMLLLKDE<?MOOTJFIJDEFGNWXNJUXQ=:9;B<;<ORDDJLOM=<<BDECIMMMLMMMLNMMMNNOOOPOOOOMONMNMLMMLKKLKKJKJJJKKLJKLMLLMLLMLMNLMNNNMNMMMMMLLKLKLLLLKKKLLKKKKJMLLLLMMMMNNNOOPPPPQQPQPQPQQQPOOOOOOPOOOONNNNMMNNMNMNMMMMLMMNLLMNNMNMMMNMNMMNMMMMNMMMMMMMNLLLMLLMMMLMMMLLLLLLLLLMLLLLLLKDJDCKMOPPIGNIKKLRRURNQXO?73;?:9:MPFJGHRQ=:6;CBCEKLLLMMLMMMNMOMNONNNNOOONNMMMLLKKLKKJJKJJKIJKKLLLKLLLNMMMMNNNMNNMMNNMMMMLKMLLLLLLKKLKKLKKLLLLMLMLMMNNNOOOPOOQPPPQPPQPQQPPOPOPOPONNNNNMNMMMMNNLNMNNMMMLMNMMMMNMMLMMMMMMNMMMNNMMMNMLLLMMMMMMMMMMLLLMLMLMLLMLLMMLLLLPIBDGEHFHBCEEBGGNUKFMTJMA><B>6.0GNOYPMQU969<FCE=JLLMLMLMMMMNMNMMNNNNNNNMMLMMLKLJJKKJKJJJKJJJJLKKKLLLLMMNMNNNMNNNMNNMMNNLLLMLLLLLLLKLKLKLKLLMKLLLLNNMOOOOOPPPOPPQQPOPQOPPPPPOOOONNNNNNNNMMNMMMLMMLMMNMNMMNMNMMMNMMMMMMMNMMNLMMLNMLMLMMMLMNMMMLLLMLLLMMMMLLLLLLLLMRNECHIFDAIIED;?@OTJINNGL=@>>;:11FLOVNOUR;9:<GF=>JLLLMMMMMMMNMMNNNNNMMLNLMLLLKKKJJIJIJIIIJJJJKKKLMMLMLNMNNNMOONNNNMOMMNMMLMLLKLKLLLKKKKLKKLLLLLLMMLNMNNNOOOOOOPPQOOOOPPOPPPOONOONNNNNNNMMNMLLLMNMMNMMMMMMNMNMMMNNLNMMMMNMMMMMMMMMMMMLLMMLNMLMLLLMLLLLMLLLLMLKLLMLJJJJJI<?HMJJA?A>ILMJE=ABEJHIMKCEHGJMLFOPFF?BA>94ILMMMMMLLMLLMNNNMMMMMNLMLLLKKJJKJIIHIIIIJIIJIKJKLLKMMNMMOOOONONNNNNNNNMMMMLMLLKLKLLJKKLLLKLLKLLLMMNNNNNNONPPPOOPOPPOOPOOOOOPONONNNNNNNMMMNLMMMMLMMNLNMMNMMMMMMMNMMNNMMMMMMLMMMMNMNMNMMMMMLNLLLMMLLLLLMLLLLLMLLLKJLOPKB;@KMLKHB?@EIHH>;A@JNFKIF?AGLNNKJKMHJDC@:14ILLLMLMMLMLMLMMLMLMMMMLJKLKKJJIIIIIIIHIIJHJJJKKLKLLNMNNNONONONOMNOOMNNMLLLLLMLLLKLMLKLKKKLLLLLLLMMMMMOONONNONONPONOOPOPPPOOONNNMNNNMNNLNMMMMMMLMMMMLLLMMMNMMNMMMMMMMLMMMLMNNMMNLMMMMMLNLMMMMMLLKMMLLMLLMKKLLLMKLRRLNJG@CGPHJJEAEHIGF::>>GKIIBHJGPNHKLJKLHHHC9757JLLLMMLLLMMMMMNMMMMLLLKLKKKKJJJIIIHIIIIIIIJJJKJLLLMMNNNNOOOOOONONNNNNMNNMKKLLLLLKKLKLLLMLMLLMLLNMMNNONONNOONOOPONOONOONNPONNNNMNNNNNNMLNMMMMLMMMMNMMMMMMMMNMLMMMMMLMNMMNNMNMNMLMMMMMMMLMMLMMMLMLMLLMMLLLLKKLLKLLPOMNPOCBKMEKIIDCJIGF<?==JKIBBCIGRRGNRIMGDDJA9::6JLLLLMLLMLLMNMLLMLLLLLKKLKJJIJJIIIGHHIHIIIIJKJKJLMKNMMNNONOOOOONNPNNNNMMMLLLLLLLLLLLKKLMLMKLLLMMMMMNNNNMNOMOMNOOPONOPOONONNOMNNMONNMLMMMLMMMMMMMMLLLNMMLMMMLMNNMMNMLMMNMNMLNMNMMLMMLMMMMMMNMNMLLLMMMKMMLLLLLLLMKIPLI[TKJPSKRQQYX;267;>;<JKG?AFNOKHACHFA?GIMGCKNHLLMKMLLMMLMMMLMMMLLLKLLJKJJKJJIHHGHIHHIHIIIIIJJKLMMLMMNOOOOOOOOOONNNNMLLMMLMLMLLLKKLKLMLLMLMMMNNMNMONMNMNMMNONNNMNMOONNOMONMMNNNMNLNMMMMMMMMMLLNMMLLMMMMNMNMMNLNMNLMMNMMMMNMMMMMMNNOMMMLMMNLLLMLMMMLMNLMLLLKMLMLLLMNXXTOUWMPVSWS3414;?:<MJ@EADILKGD?@?==GLGCDINJLLLMLMLLLMLMMMLMKMKLLKKKJKIJJJHIHHHHGHHHIIIIIJJJKLLMMMMONPNOOOPOONNNMNNLNMLLKLKMLLKKKLLLLLLMMMMMNNMMNMNNMNNNNNNMMMMMNNMMNNNNNMNNNMMMNMNMLLLMMNMMMNMMMMLMNMLMMMMMMMMMMNNNMMMMMMNNMNMMMNNMMMMMLNMLMLMMNLLMKKLLLLLLMRQRUXROROYVXWNL11659:9:LOGFLG@GQIBE<DGDEHPHFH@@KLLMMLKMMLLLMKLLLLLKLKKJJJJIIIIIIHIGIHIHIIHHKJJKKKLLMNNONOPOPPPPONONNMMMLLMLMLMLJKLLMKLLLLMMMLMNNMMMNNMMNMMMLMMMLNMMMNNNMNNNMMNMNNNNLLMMMLMMMMNMLMMMMMMLMMLMNMNMNMMMNMMMNMMMMMMMNMMMMMMMMNMNLMLLLMLMMMKKLLMLKKLLQUVSPSOOQJSUVROH2983399;MLICJLFLSLDIAEGEGKRNJGACKKLMLMLKLLMLLLLKKLLKLLKKJJJIJIIHIHHHHGGHHHIJIIJKJKLMLNNNNOPOPOONOONONNMMMLLLLLLLLLKLKKKLLLMLMNMNNNNMNNNMMMMMNMNNMMMNNMNMMMMMLMMMLMNMMMMLMMLNLMNLLMMMLNMKMMMLNLMMMMMNNMMMNMMMLNNMLNMMLMMMMMMMMMLLLMLLLLLLLKLLMLMO`bZYSQLMLHMQSSII=B7<969@GOXUNOWOOOJOEDGILOHHHLGGLLLLLLMLKLLLLLLLKLKKKKJKJJJJJIIIIIHHHIHHHHIJIIJJKLKLNNNNONNPOQPOOOONNNNMMMMLLLMKKKLLMMLMMMLMMNNNMNMNNMNNNMMMMLLLMMMLLMMMMLMMMMMLMMMNMLLMMLLLLKMLLLLKLLNMNNLMMLLMNMMNMNNNNMMMMMNMMNMMMMMMMLMNLMNMMLMMLLMMLLLLMLKOac\\LIJNNHMQVRNJFC>A?7=ALITYPSWSPQPLGFJLIGFEMMJHLLLKLKLLLLLLLLKKLKKJKKKJJJJKJIIIIIHHHHHHIHHIIJJKKKLLMNNONOPOPPPPOONONNMNMLLLLLLMLLLLLMKMMLMMMMMNNNMNNNMMMMMLLMMLLLLLKMLMLLMMLMMMMMMMNMMMMMLLMLLMLNMMMMMMMNNLMMNNMMMMMMLMMMMMMMNNMMMMLNNMNNMNNLMMMNMMLLMLLLLMLLLOb`a`SNHIGFNMPPZRCEDGCA68RQMSKJMMFKPQCHIMGBCIEFD?KKLKLLKLKLLLLKMKKLLKKKKKJKJJHIIIHIHHHGGHHHHHIIJJKKKMMMNOPNPOPOOOPONNNNMNMLLLKLLKLMMLLMLMMMMNMNMMNNMNNMNMLMMLLLKKLKKKKLMLMLLMMMLLMMLMNMMLMLMMLMLMLLMMMLMMMLNLNMMMNLMMMNMNMMMNMMNNMMNNMNMLNMMMMMLMMMMMLMMLMLMLKLLN\\ZXNQQODEJLIKWWGGEADC7;SQRMNNHEEKTNIBMGHGEGBB??KLLLKLKLKLKLKLLKLLLLKKJJKJJJIIIJIIHHHHHHHHIIIIJKKKLMMOONOOPOPPOPOOONNMNMLLMLLKKKLKLMLMKMLMNNNNNNMNMNNMMMMMMLLMMLKKKKLLKLKLMLMLLKLLLLMLMMLLMLLMLMMMLLMMMNLMMNMMMMMMMNMNMMMNMMMNNMMNNNMMMMMNMMMMMLMMMMLMMMLMLLMMLLIIJKGKGGEF?CGCHKQTSOLKYVRQNJMQURLLKIIHKKIDGF<6>AJMMMMLKKMLKMLLKJKLKKIJJJJJJJJJIIIIIHHGIHHIIHIIIIKKLLLMMOOONOPPNOONONNNNMMLMLLLLKLLKKLMMNMMMMNMNMNNNNMMNMLMMLLKKLKKJKLKKLKKLKKLKLLLLLLMMLMLLMMLLNMLLMMLMMLMMMMMMMNMNMNNMNNNNOMNNNMNNNNMMMMMMMMNMLMMNMMKMLLLLLLLKLIFINMJAE?>DCJEKOSWRQOJ\XXRPSVY\SKHOLCEDIKKIB8:9:JMKKLLLLMLKKKKKKLKJJJKJKKJIIJIJIHIIHIHHGGIHHHJJJKKKMLMMNONNOOOOOONOONMMMMMKMLLLLLLLKKKMNLMNNMNNNOONNNMMMMLLKLKLKJJKJJJKKKKKLKKLLLLMKKLLMLMLLLMMLMLMLMMLMLLMMMMMMNMNNNMNNMMMMMMMMMNMNMMNMNNMMMMMMMMMMMLLMLLMLLKLKILTPJDGL@DDIDBCFNQORTUQPX^XSXZ^ZLOLFECCDMMH@7:79JKLLMLLLKLLKLJLJLKKKJJKJJJKJKIIIIHIHIHIHGIHIIJJJKKKLLMNNONOOOOPOOONNNNNMLMLLKLKMKLLLLLLMNMMNNMNNONNMMMMMLMKKLKJKJKJJJIJJJJJLJKLKKKMLKLLMMMLMLLLLLMMMNMMMMMMMMMLNMMMMNNMMNNMNMNMNNNNMMNNLNNLNMNMMMMMNMMMLLLLKLLKLOMQNDFGIB=EC?DHIQSLPQOMJZYTTX`c_PNJLGH=;JNKI;=;<IKLLLLKLLLLLJKKJJKKKKJJJKKJJJJJIIHIIIHHHHHGIIJIJJKKKLMLNONONOPOOPOOONNMMMLMLLLLLKLLLLKMLLMNNNNNNMNNMNMLMMMLKLLKKIJKIIJKIJIJJJKJJLLKLKMLLLLMLMLMMLMMLMLNMMMLNMMMNNMNNNNNMNNNNNNNNNONOMNNMNMNMNNMNNMMMNMLMLLLKLLMLLI@DJOHL:;??DBCCCHGA<@EIW]]]Z``]NE@EGJ=@HPJGIEDDKLLLLKLKLKKKKKLKKJKJJJKJJJJJKJIJIHIHIIHIHHHHHIIIIKKKLNNMNNOOONPNNMNNNMMMMLLLLKLLKLKLLLLNMMNMNNONNNNNNMNMLLLKLKKJJJJIIIJJJIKKILKILKLKLLLLMLLMLMMLLLLNNMMNMMMNMNNNMMMMNMNNNNNOMMMMNNNMMNNMNMNMMNMMMMMMMLMLLMLLKLLLKDBAKNKM=<@@FG@A@>@B?<BFYa`]_]WSFDBFHIEBKQMDFDHIKLKMLLLLKKKKKKJKKKLJKKJKKJKKJJKJJJIJHIIHHIIHHIIJKIKKLLMMNOOOONONNNNMNMLMMLLLLLLLKKKMLMMMNMNMMNNNOMNNONNMMMKLKKKJJJIJIIJIJKJJJIJKKKKJLLKLMMMLMLMMMMMLMNMNMMMNLNMNMNMMNNNNNNNNMNONNNNNNNNNNMNMMMNMMMMMLMMLLLLLMLMLJFEGGHLPFB6686=<FKC=HE<AWYY\cca\OGF?C<@FEHJGEKHKLLLLLLLKLKKKJJJJJJKJJKKKKKJKJJJJIIJIIIIIIHHJHIIJIKKJKKMMMMNONONONNNNONNMMMMLLLLLLMLLMMMMNMNNMNNOOONNMNNMMLLKKKKJJJIJIJIHIIIJJJKKJKKKKKLLMLMLLLMLNMMMLMMLMMNNNNNNMNNNMONNMNNMONNNNNOOOMNONNNMNNMMNNMMLNMMKLLLLLMLKD?CEGPQEA967<=;GFE>JD<CU[V^`d]\MHD@<@DFAEQNHNLKKKLKLLKLLKJLKJJKJJJJJJJKKKKKKJKJIJIHIIJHIHHHHIIHJKKLKLLMMNNMNMONNNNNNMMLMLLMLLLLLMLLLLMMNNONNNNONNNNMNNLMLLLKKJJJIIIIIHHIJIJJIJIIKJKKKLKLKKLLKLLMNMLMLNNLMMMNNNMMMMNNNNMNNNNNNNNNNOMNNNNMNMNMNNMNMNLMMMMLLLMLMMLMLMOONLL=9>?FDCD9:IC@:;?KQGNORGJRVIIHDDCKOMNGFFKKKLLLLKJLKJKKKJJKKKIKJJJJKJJKJIJJJIIJHIIIHHIIJIIIIJKKLLLMMMMNNNNNMMNMMNMLMLMLLMLMKLMMMMMNNNNNNNONMONNMMMMMLKLJJJJIIIIIIJHIIIIIJJJJJJKKKKLLLLLMLMMNMMMMNLMMMLNNNNNNMNNNMNNNNNNMNNNMNONMNMNNNNNNMLLMMMMMLMLLKLKKLKHNTVVRLL@:B@@@@E:;BFA<>AHJINPMFFSUOQDFCENQLMHBHFLMLLLLKKJKKJJJKJIJJJJIJJJJJJJKJKJJJJIIIIHHHHHHHIIJJJKLKLLMMLNNMNOMMNMLMMLLMLMLLMMMNMMLMNMNNNOOONOOONNMNMMMLKKKKIIJIIIIIIIIJIIIJJJJJKKLMKLLKLLMMLNMMMMLMNMMMMNNMNMMNMONMNNNNNMONNONNNMNONNNMNMNMMNNMNMNMMKKMKKLLLMONUNJSPF@=:A?JM?BA@>:>HNQSRG@@FQNFHC=@BHFIQG?IILLLLMLKKKKKJJKJKJIIJJIJKJJKJKKJJJJIJJIHIIHHHHHHIIIIHJKJKLKMMMMNNMNNMMMMNMMLLMMMLLLMMLNNNMNMOOONONONOMNNMLLLLKJKJIIIIHIHHHIIIIJIIJJJJJLKLLMKLLLMMMMMLMMMMNNMMMNNNNNNNNONMNNOONONNMOOONMOMNPNNMNNMMMMNNMMLLMLLLLLMLMKLMLMJ@@@AD?FFBB>C;<CHKKNJCD@EQOICAB>DHFGOHBHKKLLMLLKKKKKKKJKJJJJIJKJJJKLJJKKKKJIJIHHIIIHHGHHIGJIIJIKJKKLMLMLMMMMMLLMMMLMLLLMMMMMMMMMMNNNONNNOONNNNMMMMLKKLKKKKIJIIHIIHHIHIIIIJJJJJKLKLMLLLMLMMMMMMMNNMMNMNNNNMNNMNNNMNOONNONNOMOONONNNMNNNNNONNNNNMLMKLKLLLLLIJIOUPTRC?BDKJACA>=;KIFDGEOONMQTCCEDAD>BKJBDOFCCLLLKLKKKKLKKKJJJJKJIJJJJJJKKJKJJJJIJHHIIHHHHGGHHIHGHIIJKJKILKLMLMLLNMMMMLMMMMLMMMMNMMNMMNNNNNONONNNONNNMMLKKLJJKIJIHIJIIHIHIIJIIJJJKIJKLLLLLLLNNMMMNMMNNNMNMMNNNMNNNONNNONNOONNNNNNNNOMNNNNNNNNMMMMNLLMNLLLMJKLKGJGJVVURE@BIHIF?:?>ALHGBDFNNOPTWB?FJGG?FLLA@PMDGKLLKKLKKKKKKJKJJJIJJJKJKJKJKJKJLKJJIIJIIIHGHHHHHHHGHHJJJIKKKKKLMMLMLMMLMMNLMLMMMLLMNMNNNNONNNMONOONNMMMLLKLMKKKKJIIIHIIHIIIIIIIJIJKJJKJKKLLLLLNMMMMMMMMMNMNMMNOONNNNNONNNNONNOONONOONOMNNNOMNMMMLNMMMNMMMLLMLLLLIJADJNXNJFBHLK>:89:;@@BBBETOPPKN=9KGECHLKGJLJCIJKLLKKLLKKKKKJJJJKKIIJKJJKIKKKKKKKJKJIIJHHHHHHHGGHHHHHIIJIKJLKLLKLLLMMLLMLNMMMLNMMNNMNNNMMNNNNNOONNNNNMMLLMLKLKJJJJIIIIIIIHHHIHIIJJJKKKKLKLLMLMMMMMMNMMNNMNNNNNMOMONNNNNONONONOOONNOOONNNNMNNMMMNMNLNMMLLLKLLLMLKIMDIGFPLII@IPJ=8<<;@?=A?DEQRTQOJ<7GC?AFGNPONHFSSMLKLLKLKLKKKJJJJJJJJJKKKJKKJKKJJKKKIIIIHHIHHGGGGHGIGHHIIIJJJKKJLLLLMMKLLMMLMLMMMMNMMNNNNOOMNOONNNNNNNMNLLMLLLKKKJJIJJJIIIIIIJIIIIJKKKKLKLLKLLLLMLMMMNMNMNNNNNNNNMOOPNNNNONPNONNOONOOONMNONNNNNNMMMNMMMMMLMLLLLLLJGEH?ACFTWPTICD@<BHD=BDADI=BQTQKC9EE?C54QUSR_[`ZMLKLLLLKLKKJKJKJJJJJKJIKKKJJJJKKKJJIIIJIIHHHGHHHHGGHGHHHHIJKKKKKKLKKKMLLMMLNMMMNMNMNONMONNNNNOMOONMNMNMMMMLLKKKJJKJJKJIIIIJJIIIIJKJKKKLLKLLLMMLMNNNLNMMONNMONNNNNNNOONNNONPOOPNOONOOONNNONMNNNMMMMMNLMMMLMLLLLKKFGAC?FHJX[OQGCIH=<IJ>CIFEI=COXTIB8;=?C86TVOK[df\NLLLLLKKLLKKKKKKKJKJJKKKLKLKKKKKLKJJJIIIHIHGHIGGGGHGHGIIIJIIJKKKLKLLLMLLLNLLMMMMMMNNNNMMNNNONNNMNNONNMMLMMLKLLKLKKJJIJJJJJJHIJJJKIJJJKKLLLLLLMMMMMMMNNNNMNLNNNNNNNONOOOONOOOOPONONNNONNNNONMNNNNMNMMMMMMLLMKKLLKDCIJC?JMXYIJFBLNGBJK?@=BGOMOIOKH?@DB;59<GKLN^^`ZNLLKLKKLLKKKKKKKKLJKKLLLKKKKKKLLKKJJJJJJIIHIGGGGHGGGFGHHIIIJJJKKJKLLLLMLLMNLNNMLMNMMMMNOMNNNNMNNNNLMLMMMLLKLKLLJJJKKJJIIJIJIJJJJKJJJKLLKMLNLLNNMNMMMMMNMNNNNNNMNOOOOOOOONNOONONNOONNNNNONNNNNNNMMMLMNMMMLLKMKMLKCFLHBDHJZTNOHIONBBFIA?:<KQIJGMIICDH?:9@CKMKN]W][NLLLLKLLKLKKLKKKKKJKKJJLLLLKKLKKKKLJJJIJIIIIHGHGHGGHGGHFHIIIJJJJJLLKKLMNMMMMMMMMMNMMNNNNNNNNNNNNNNNNMLMLLLLLMLMKKJKKJJJKJJJJJJJKJKKLKKLKLMLLLLMMMMMLNMONNNNMONNNOONOOONNONNNNOOONNNNNNNMONMMMMNMMMNMNNMMLKLLLLLKHNIFJJMLICLROPQQB?EF><;;LSLIKJJF=@GDFFKK]WTRMOVWMLLMKLKLKKKKKLKKLKKKKLKLLLLLLLLKLKKKKJJJIIIIHHHGHGHGGHGHGIIHJIJKKKKLLKKMLLMLLLMMMLNMMMNMNMMNNMMMMMMMLLLLMMKMLKKKJKKKKJKJKJKJJKJJJKKKKKLMLLLLMMMMMMMNNMNNNNNONNNNNONNONNPNONNNNNNNNNNOONLNMNMMNNMMNNNMMLMLLNLLKLLHIFGJJGFGDKIOQPPIEFC><9=LSNNDKBB><E@BHFKYWYSKTXUMLKKLLLLKLLKLLKKKLKKLLLKLMLLMMLKLLMKJJKJJIIHIHGHHHGHHHHGHHIIIJJJJKLKLLLLLMMMLMMMNMMNMMMNMNMNNMMNNMMNMMLMMLMKMLKKKKLKJKKLKJJKJKKKKJKJJJLLLMLMMMMMMMMNMNNNNNNNNNNNNONNNONONNNOOOOOONONNNNNONNONNMMNMMMLMLMLLLMLLKLHHDGSSNKDCDCRRPIHGGA<EBDTRUSEBACCE;9@?BJQWTXRWURLLMKLLLMLLLLKLMLKKKMLMLLMNMMMLLMLLKLKLKKIJJJHHHGGGHGGHHHGHHHIJJJJJKKKLLLLMMMLMNMNMNMMMNMLNMMMMNMNMMMLLMMLMMLLKLMLLLKKLKKKJKLKKKKLKKKKLKMMKLMMMMNMMNMNMNNNNMNMNOOOOMNNOONOONNNNOONONNNNONONMNNMMMMNNMMMMMLMMLKLLLPLEDQROGFMJFTQKLCCCB=BGEPNRPD>=@ED<8@BDGPXTSUWSTMLMMLLLLLLLKLLKMMLMLLMLNMMMNNLNMMMLLLJKKKKIIIHHHHHGIGHHGHHIIIKJJKILKLLLLLLMMLMMMNMMMMNLMLNMLMNMMMMMMMLMLLLMLLLMLKMLLKKLKKKLJKJLKLLJKLKLLMMLLMMMMMNMNNNMNNNNNNNMOMNOOOONNNMNNNNNOOONNNNNMNNMMMNMMMMMMMMMNMKLLLLKM\WY^X[WTY_YVacY[KKGEFKIMIFKPJMHKONGIHNTUOMIGY_XXMLLKLLLKLKJLLLMMLNMMMMMMNNNMNNONNMMMLLLKKKJJJIIHHIHHHHHHHIIHIJJJKKLKLKLLLLNLLMLLMMNMMMMMMMNMMMMMMMNLLLMMMMMMMLKMLLMMLKLMKLLLKLLKKLKMLLKLLMMLMMMMMMMNNNNNNNMPOONNOOOOOPONNONNNNNNNONNMONMNNMMMMMNMMMMMMLMLLMLLLLO]_\ZU\[Z_`[WddYWJHFFIMLNLGKOJKLHQNHLJNVOPMJF]\XUMLLLLMLLLLLMLLLMLNMMNNNMNNONONNNNMMMMLMKJKJKJIIIJHIHHHHHHHIJIJJKJKKKKKLLLMMMMLLMMMLLMMMLMMNMMMNLMMLMMMMMLMMMMLLLLLLMLLLLLLMLLKLLLLLMLLLMLMMMLMNMNLNNMNNONNNNNNNNONNONNNONONONNNNOONNNNNMMNNNNMMLNMMMMLMLKLLLLLLN^cY[Z]Z`cdY[\Y_]ILPOX]YVOIFGNMNPTOLKGJKHDGBFZXUQMLLMMLLMLKKMLNMMMMMNNOOONOONONONONNMNMMLLKKKJJJHIHHHIIHIIIIIJJJJKKJKKLKKLMMLMMMLMMMLMNMMMNLMLMLMLMMLMMMLMMNMNNMLMNLLLLMLMLLLMMMMLLLLLLMLMMLMNMMMMNNNNNMNNNNNOMONONONMNNOONOOONNMNNONNNMNNMMMLLMMNMLLLMLMLMLLMMLMV`WX_Y[Z_\TSUW]_OPNMTWROHAABLORSRSOREKLIGKLK\ZQQLKMMLKLLLMLNLMNNNNNNOONOOOPPQOOOOONNMMMMLLKKKJKJIIJIIHJJIIIJJJKKKKKKLKKLLLMLMLMMMNLLLLMMLLMMLLMMMMMMMMMMLMLNMMMMLMMMMMLMMMLLLLMLLMLMLMNMLMNMNNMMMNMMNNNOLNNNMOOOONNNNONNONNNNNNNNNNNMNMNOMNMMMMNLNMKMLMMMLMLMLMKILFIRUQMU\RLWZSNEILPOKOME?=<FKICQUYTHMPOQXTW]^TXNLLLLMMMKMMMNNNNNOOOOPPOPPPPPOPOOOOOONNMNMMKKKKJKIIIIIJIJIIJJJJKKLLKLLKLLLMLLLLLMMMNMLMLMLMLLLLLLLMMMNMMNMMNMMNNMMNLNMLMNMMMMLMMMMNMLMLNMLMNMNNMMMNMONNOMNNMNNNOONNMMNNNNNNNONNNNNNMMMNMOMMNMNNNMMLMLMMLKLLMMLKMMJIHPPLMYVSPVVRLFHPQLLQOC<69LOABMW[UKKJKV[PT[ZTSMMMMLLMMMMMMMNNONOOOOOOPQQQPQPOPOPONONMMMLMLLLKKJJJJIJJJJIJKJJLKKKKLLLLMLLMLMLMLMKMLNMMKLLLMMMMMLMMNMNNMNMNNMNMNNOMNNNNNNNMMNNMMNMMMONMMMMNMMNNMNNNNMNNONMNOONNNONOOOONMNNNNONNMNNMNNMNNNMMNNMMNLMMLMLLLLKKKKLLLKMHJNGAC][YRTQNJGPQUUTUP?=;<IRFHJS[YPSUOWX]W\aTRMLKLMMMMMNMNMOOOPOQPPQPQQQQRQQQPPPOOOONNMMMLLKLJJJJJJIJIJKKKKKLLLJLLLKLKLLMLMMMLMMMMLMMLMLLKLMLMMMLNMNNNNNNNONONNNMNNNMNNNOOOMMMMNMMMNMMLNMNNMMMNNMMNMNNNNNONNNNNOOOONMOMMONMMNMNNNNMMNNMMMMMMNMMLLLLNMLKLLKKLMLOMJJKNCDX]PNONPIAFPOSUTQG@BALLOLKNZ]OOMOV[]YUZSQMMMMMLMMMMNNNONOPOPRQQRQRQQRRQQQQQOPPOONMMLMMLKLJKJKKKKJKKJKLJLKLKLKKLLMMLLLLMLLMMLMMLLLLLLLLMLMMLNMLONMONONONONOOONOONNONONONOONMMMNMMMMNNNOMMMNMNOMONMMNNNNONNNNNONOOMNNNNMMNNNNMONMMNMMMNMMMNMMLNLMLMLLKLLLMMWZ^WX]SUFEGH?DD>205:<BGHYTMKNNX\[\VXMKNPOJF@AAHLKLMKLMLLLNMNNNOPPPPPQQQQRQSRRRRPQPQPPONNNMMMLMLLLKLKKKKJLKKJMLKLMLKLLLLLLMLLLLLMKMLLLMKKKLLLLLLLNNNNNNNNNNOOOOOOONPOOOOOOOONONNNNNNNNNMMLNNNNNNMNNMMNNMNNNMNNOOMNONNOONNNNONONNNNNNNMNLMNMLLMMNLLMLLMMMMKLKLMLLNW^YYabURDDGH=?@B:244?9GJSUPPOR^_[YXZFIRQLC?@>8GILLLKNMMMMMNNNPOPPQQQRRRRSRSRSRQQPQPPQNNNONNNMLLLLLLKKKKKKJKKLKLLLLLKLKLLLMLMLLMLKLLLLLLLMLKLMLLMNNNNNNNONOOOOOOPOPOPOOOOOONONNONNNNNONMMNMMNNMONMNMNMMNNMNONNONNOONNNONNONNNNMMNMNNMMMNMMMMLMLMMMMMMLMKLKMKLLKLMYVRU``WVD=@C@:8>:887ABJHUVTPNMZ^RVUXFNSVEBHI>AEEKLLMMLLMMMONOOOQPPQQRSRRRSRSRRRQQQPPPPNNNNMMLMMLLKLLLJLKKLKKKMLKLKMMKLMKLLMMMLLLLLLLLLKLLMKLLLLMMMNNNNOONPPOOOPPPPOPOPPOOPOOONOOOOOONNNMNMMMNNNMMMNNNNNMNNONOONONNNNOMMNNONNMMMNMOMNMMNMMMMNNMMMMLMMMKLMLLLKKLMMYUOSbdYXG?@B>=8?:6;??=HNSPONKPT[OO[UFIQQF?EF=@CFKLMLMLMNNMNOOPOPPRQRSSSSSSSRSSRRQQPPPOOOONMNNMLLLKLKLLLLJKKLLLLLMLKMMLMLMLLMLLLLLLKKLLLLKLMKMLMMMMNNNOOPOPPQPPPPPPPPOPPPPPOPONONOOONNOOONONMNMNNNMMMNNNMNNNNNNOONNNMMNNNMONNNMNNMNMNMMMNLLNLMMMKLMMLMMLMMMLMLMLNZYX]a[WTDA8:>?DEBHB?718@MW]XUXRTNRXOGHIHSMOK@CFIKKLMMLMNMMNPOPPQPRSQRSQSRSSRRRRQRQPPPPOONMNNMMNMLLLMMLKKLLKLKLLKLMLMMMLMLLLMMLLKLLLKLLLLLKLLMMLNNNMNNONPQPOPPPPQPQPPQPPPPPOPOOOOOOOONOMNNNNNNNMNNMNMNNNNNNNOMNOONNNNNNNNNNNNNNMMNNMMNMMMMMMLMNLLMMLLLLMMLMLLKLLO]W\X^ZVR@<25?<DIAIIC3148KSXW\XTTTSVVHHLHMPML?DELNMLLMMMMNNMOOPPQQQRRSTTSRSTSRRRRQQPQONONNNMNMMLMMLLLLLLLLKLLKKLLLMLLLMLLLLLKMLLLLLLLLLKKKLLMLLLMMNONNOOPPQPPPQPPQPQPOPPQPQPOPPPOPOPOOOONNNNMMNMMNMMMMNNNNMONNNNNNONNNNMMMNMONNNMMMMMMLMMMMMMLLMMLLLLLLKLLLLLLLKNb[SSX^[[;27:EEADCD@8:828GINSRRXSUX]XIIJKMJKPD@AGLLLLMLMNNOONOPQPRQQRRRSSSTSRQRRQQQQPOOONNNMNMMLMLLKLLLLLLMLKLMLMLLLLLLMKMMLLLLLKKKLKKKKKKLLLLLMMMNOOPPOPPPPPQQQPPRQQQPQQQQPPPPPOOPOONNMNNNNMNNMNNMMMONMONMMNMNONONNNNMNNNNNNMMNMMMMNMMMNLMMMLMMLMLMLKLLLLLLLLLLN]\UX^[`X>8><FF@A=@?:9>4=KKSSPQWUSR_[PKLQPQQNFACFKMLLNMMMNNOPOPPPPQSSRSSSSSSRSRQQQQPOONNOMMLLLMMMKLLLLLKMLKLLLLLMLLLLLMMLLKKKKLKKMKKKJKKKKMLKLLLNNMOOOOPQQQRQQPQQPQPPPPQPQQPPOPOPOONNMONNNNNMNNMNNMNMNNNNMMONMNNNNNMNNNNNNNMMMNMMNMMMMMMMMLNMMMLMMMMLMMML