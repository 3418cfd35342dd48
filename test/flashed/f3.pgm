P5
160 96
255
RSOQMOKMNMQSRVXUVUSNONRTVWTWW]WWXPQPSSLOLFDIJOLIAEMU[]ZXMQPQZ]a^PJPS@AIGQ\[YJGJT[YTIT^RPBMYONOUPEAD=>?CFKIRQ[XTNPIHIJKJFGHKJMOQQOMMHKIKLIDCBDEKHNNOQOOKFGKMMMIKLSTQRNMKJHNNUTVWTTSVUOMSVSTXYZZ\ZUQRTVQRNIDDGLKGDEFKR]^ZZRNPOV[^_QQQLEFNPWQTLIGQR\SRQSWNJFLSRMMMOCCD=;:;CIHIPUVSQNHKHJJGFEJJJQRPUQPPJKMIIGFCCCGELNOOOOOKJGHHJKKIGSUROLNLQOQMUQPQXRRQTQOTVXWSXWVWWVWSSRWSMGEDAJJIBB@FJWYYUPQVXZYWXNRRQHF@ADKNKSSRSU[QU]^W\YRMQIMNOE?B@75:=HILSTPRSQQEHGHIGHJJOMOVSUQNOMMPKMECCDIGKQQMRRJHKIMJMLMIGQPPQPRORQSORTRPPSQNQPPTRXYWX[YYTVUPSTVSNIGFIHGCCBFCGT\WWZX^aWVWZRWRRTKB>BIOSMXOLNUYXRXPXWOJJLHOQGC@@766=IPMJORQROOHHIKHGIILMMMPQQRNLOMLMKGGHLKJJNROQOMLNJJMHKJGJQSTRUSQPRQPRPRPNOLOPPNQT[\Z[XWWSUTORPTRNMHIILHLEKJMLQQRQQZdfc\ZXPMPU[ZSUOPGNGOLNIHTPNNHJFGMTZPVPLBHH?=>CSQNKJNLOOKMHHFDMHMMRJRPSTRNLIKNMMNONKNMMPTQQNMNJJKIILKGGOTUVTRTTUSSOONMMNOKMPTQTZX[WWZPLPOQNSRPLIKPLKJIHMNNROMQQWZ_gia[WOLPU[][URNKOLIGEHNWQRMIQFJMTZYTQMLHJF?>CPRLIMORQRQPMGFJHLQSPRRMQJQKMJLJLRPNUMKNQQQVPMNIMMJKKIEGFUSUSSUUVVTQOOONNQORNNOTXU]YZRPNQONLMNLPONMLMJJJHKLMKPOPTX]eegf]XLLQUYW_YTHGJRK69PXKLOTJHGCKNPTNEDGEHLH@ELPIJNSTQQSQNFGGIQXSRSRRPRPONJLLOSQRNOPQSUWTRRNLNLOHHFFFEQSQXUSSTSWTRNLKMLRNQLORRTSUNLPMHHMMOOMMQPMOLJFIJHKJNJMQTYaaf`_^[UPVXUYZRTOMHLF@H[ZRSLNLEKLJTSQJG@>EIMDCFJOJKMONUTRSOJEFGKWWYVWUVRPTNMMOLRRSTSORUQTXSTOLIKOJJKGDDTWTTVUVWRWUSRPNOPMPKIIPONOPJFIGEGKGHOLOKNRNMIGGKGHCILOMT\aacXWY][SSXTG>DP[UQLNRYXSKQOPILLNMMMORLA=DFEHHEAEJIJKMPRRZUPDCEORWXYXWUSUQNOMNOSSSOQOQVSV\WPONONPKHLHFGRTUVWUVUSPVQSQNPQQRQKJLMLKKIHHGEEFDFMGMKMOKPFEFIFBCFHPLR]a__YTX[ZYOPLL?BOSPPJKRQ_WTOLLARIEHCMMVMDCABKLLIBDDJGFFJNT[WOLGDLPV]ZYXTURRPQPRPOUUORRVUX[SXNTOQRSLKLJKJTWUSSNQRNUROPPQTQNRSNLLMKHMDJGCHFGGIKMOJIOLNIGGFE>>AIOOQUUZ\]aZXXRNL==CDXXYVMWZLT[NK?CDF@??AQLJIH?9BOTQNCEINFAGHLTUWRJDFNRVUZ\\YURQNLNOOSSVXPQWUYZXUUURPRRONLKIIRTSUSOPPOQQQSRPMQRRSVSMOLKHHAIFEIMIIKOONKOJKEFHH@C=@GJRRSUX]\^WUTNUN@B>DPOZXSJOQ\[NNEFNMBACGMKEAIH@ISYXQLHLKFCEFGOXUQKFFLQSXWZYTUQTQKJNQRTUTTRXWYVXXVVUZRTUOIJIHNRTOQKMPNMPMRTOPQQW[WSSLMLICGJHKKLJPRSLPIJGIKIFEDBACCHNQSUUX\_XWPNVUTSKFZYcXHCB@KFI=BHOMGHPQJJEEMRQPTWXZWSPNIC@GMSVSQIKLKNQWVTTSPUPNLMJNRRWTXVVWRTXZVVWWVUTPRMONMURQSNNLPNONTPQORPWYYYRRPOGKGJKKKJOKRSSSMIIJKMLGDEGHGIJLQUWWX_`^QNSVWVHJT\`WDB8=BFCACCBE@LSUKECENSZXUYX_[XQLQGDGLPTWRLJNQPWXUXTNQQPLLJKONTTRXVXXWTNWWVYUZTTTMNKONPSRQPPMOONOSOMMUQTX]]^UUMKJHJIKGIKOPRQPKOJHMOMFEFILLGIJPSYYVW]ZNKPPRWRRTTTIGKKDBH?G?C:ADELTC=;?PX]WRUWV\]URMDFGPTRTPLQOUVYZSOMLNNNNKJIKSRVUSUSSRQQSSZTVVWUQQSOQTQTRQORKPORRPOQOTTUY[W\VRPPOOHLGIIIOPQRRRSLMNQQJEHMMMKLRQTXZWVSTGLPT[\YUYPIGJJHHLKIC?;BFNIKNBD<>KX]ZVRQSVXQKIHFKOTTULONRPTYURQKGNMLMNNLMPRRTOTNRONORSSUVVRSURPSRPRQQRQLPMRQNRKROUTTY]Y[\TSUPQTRKIEGILPQQTTPKLPQKFIHKIMKPWWYVRTLKJJUT]_c\QED874>DSP[TLQ^YSQRV^\XNQW\][USSVVQOMNKOSVTNKKQQQSSRQJIILMLOORMRQOOROROPMKIPQTUSUTTQRNSSPSPNNOPUTQOQRPOPRXSZVX\YUSWVTRPKGGIKPQNPPROIKQPOHIHMJEIOX\XTUPMGKPPSdfgYQLB;83:>LVXWPXe[QJLSa]]TVZ`c\Y[[VXQOSQQQSQQTLMSRTRROLFGNMJONNNNQOPMOQNMIKILLLQQOQQNTOTRSRTRUPPNNSPMTVPSQPVYXZWYXTWTUTPPNIMKKKMNTORKLLRNKKFHKGDFIPVU[XVOLSXVV`hfcHG>=EBDHVZZZa]XNVOIS]WSTV]Z]`[_]XSRQTQTNOUUQNORSWMPJHGGKQRLQOQPOONLNMNLJIFHMOLQSRQTSPQTRPPOPPMOQRUTTXTQUUYRUVTYPWTRNPURTJHKNOOSRPNNJLLOMGNMIFEGIOSSZ[VPNRSVQ[`gbNH@CJIGHSV^ha^VMYPLIZWQVXQTWXWWYWPNOLPPPNVTTNRUTROMJGEFMNNOPRSPNKJKJLKMMHJIKKOLQRPQURSTRVRQNOOTPRUVUVWSTYTUSWUSTOMLLPTRPTPSVPKKMSSQQKIQTOOGIDKELPPQVTSOOQTJLZ]bVNEDFNHMWW[fe^RRTMLTXUSYUVNLKMMPRNNHFCEINOTUUTUZ[OOLDB?CINPRSTQPQGKIGHLLJEFFKMMMSQPUSNNSQTTNOSMOTSXYWVY[VVRTRWTUQOPKKQUPVNPSPNINJOOMKLKMLNNOJJFGHSSRPSRMGRSNN[]ZSIACFPMKZaX]e\NRYLERVYV\\RPJKGIELPNIG?BFMOVTWSW^XSHIEA=BHNPUYUXRLJEFHJIIFHGHFKLPPRMQQROLMRVPSQMPSRW]\Y[WVYUUQTRTPNKIMORQQPPMNKLJLPKMKJJKKNPOOHFFEEJKKJPHKNTTT]_\YJPRMOQHAb\[YMQYTQIPRRWSQKFFGHIFNRNJH=@GKPQTVY\_[OEGE@AAGJMQVVWPUJGIJMLQNIJGLKNUPPQSRMNNMSTURSPNTUXW_Z\Y\VSVQSQTQLGKKMOROPNMOMKJKKLNOKNOROOPPIHAHGGEFGHCDOMQR]`YTXORTNMH@\[YPCNZ_PNRSQWWSKBDJHDJNJONC@>JJMPVW[\WTLICF@FCFHLRSVYUQRIIINMNOMMKKLMROLROOKNOKQSTTPMRQQVY\][YYWVRRRPNOOFJGNNPLNLOPPLMOMPMTQSSTKJOMPOHFEGGA@G@GKJRTYXU]WPPXKRH@HNOWOVacXVROU_]YHDBC?@JLMLIIGGIKMRVYX]YSFFDCADFEHHLSXTTQOMLONNTMRMLMLKQMQNLLMOQOQTTSNNOPMVRV[Y[WRTQRQSQLLGJHGIKLHLPTQQPPQSSWV[WULHHOQPKFGCGJBCLMHMPUPYRSNYWXUTFIIGGOKNW\PQRWWYWSECABCFCBDECBGFLILNS\]ZWPG?>?CJGFGLPSRSVWSMQRYSURNMJMPMLOOKQSNLSNROROOQQOQTQZ\VWUVPQQNOOKGIHHFNMJIMOLSQLRMPSY]]VSNGLLNLJFCEHHEFNTSSPNRVPPRSLIUNKDB?CHLHKUIDFIHMORE@>>F?ABCD?EGJMLQLU[_^YQI>D@AHEIJKNQVUSSVUVYWUWSOLNLMNNOQQNQPVOQRQSQNOQOQQWXWXYWOOOPKQMKGHHEIJKNLMNSOPONMMWWYZYONJPOOMKLGFKJNNWTOTSQSMLLNQKJINMCILGKNOUKAGDKJMMNC=;CCF<@BCCMMQTTVPY]`^XTJD@CDGFFIHLSXSVTTTWZSXUTRLKLHLMKLQPQRTTRRRPOPQOLQSUTVVSPPQOMORPQJHGFLMMMJLMKPSROMQSTUSJLHOWWZU[VPKILSY]YPRNKMMQLMPRMJKZZIHLNFDNNEDGHLOPMMCJLIDFDDJMRZSYVVVW\^c^WLHGCFEJGJGPPPSV\ZY]\YXVWQQJKLJLMOQVUVSUUPRPRQPQQSSURUQKMNNPOQUVKLNIJLQNPKIHKOOSPNUUUQJIHLOQZY\]ZQLGNSZ^ZURKMPKOMORWJIKTURKOUQLTPENK?LUOKJNNOLKMHIKLRU\V[SUVZbdc\QKJFFEFGHFFNRTVUY]Z][`YVMPKLLOTQSRSQVSTUNKMNONOPOSSOQOKNNNSQT[SNNKLMNPPNMIFJLLLMONRMKFFDKNNRZXXVNHDHRUTUNIJIIIIMRTSSJOAAGGHKSPVRQQIPNHSPMINNHHIJFMGHTWUSSPVXbf_]ULMLIHGJKIMHPRVVW]\\[YUQPIKKJMOQSORVUQUULPOQMMNNQQNMNMKKPUWTVYWSNMJKNQSOJHGDGHHJMMKMEDEGMNOQUSQNHA>CMTPKKJQRKJJJLTNVQLI@GDDGSWSMONOPLHOTPJHGGBHCABAGNSLQQRXY]fa]VSOLOKNPNJHLKMPTZY^]]\YOMJJKNMKRQPQUQTRSMNKLIJLNKLLHIHLNNVXZ]XWWSIHKMOPQJHFBCDGIMJIJG?CJRQQROKKKKGGGKORRUWZYGGJJJJZUXSSUJBBOTWRIVWWQQNOUTJGGJGC?:<?BABFKMQWX^b_[UUTQNLSSPNKGLKRPRUZZUTTONLMKMTMQTPOPOOQUKIJLOKLMIIKIICLPUS[\_]YWPJMKJNROJFJAAEEGEHIFDDFIPPPMKJEFKQLHMKMUXV]XHJKPPP\_PNQLGBLQNWII\VTRTYSTRPHIIIGA:4<;>B?ILNRS\^`\ZVVSRQPTUROGOJNTRUWSSSNPONHNOPSPRROQPQPOLHGFDKIKJIHEDGIOSXX\^\_XRJJNOQSMJDDB<AECJJJFCBDMSOPLLB@DIQTSQLORWUZWDGGLXTWRGIX[HGREMSQT[UMNPSNOTMLHBEHE778@B?@EIRUPSZ[YWWVRQTTWRQNLLJMOPURRPMQNOPNQMQQTNNMPPNQWLKHHJGHIKIHFGGMPSTZ_e__XPKHKORRSOHCAB?FGGHJFFBGJQRSONIFBFJPOIJIMTWXPFJCGQOXXQNVPLADNOOUVOIKFQQNPOJGE>DHE=:EFDBACHMNKMX[ZYUWVURSTUQQLLLOMMOOSNNPNKOROVRUTSNONMOQPMMPLJFKIKHJFJINMRUZX^_XYRJEILSPQJHEACDFFCFJFJCGLPXXXUPNPIE>AHHCCOUVMCCCB@IOONJF=B6FNLNU[D7<?IKEAAAHJ@>FFCCKNLIIIJMLKLRXXYYYOQORRUPMMNKKPNPNOLNLLNNQOSUUTSSPNOOPNPTJMLKIJKHJLILLMQPTXZ\XVJKILLONNMIACAGEIGIMJLGJPQRYWRVVOH<8>A@<@LNXUE9>?CBK@KOGLC@KFRNWXA88@IJ>??=DJBACBFLNMNKKJMQOPPSUVUTTONNSLOOORMMIOLOLQJMNMNPPQSSSUUQPONMPPWQLMKNHGKJIPLKNORNRSU\URLIIGGMQQNKFDGHDOIMJNKNNQRUTWRSSPD;997:<FQQVVHGNMEAD@KFJPIBBDNYVSJB;;GF=?<<CD><>DHONIPKGKPTRSTSZRUSUNLQKPPQNMNKJKLMLNLJPMQPPTQRWSTPNONLNNZRTOSNLJJJOOOKNLKRMNSQOQNHGDHNPMLMOLJOLPOLPOQJRTPOPSNNRPKID?ADJQXZ[VKKUMA:EFDJUOI@?CJXOLJDACJH@CC?IGF@=BNRLMNLHJPQUVVUVXWTRNKCKGLJMJQMKLPPMOTOPNPROQTOVSUOTLMLNOVYRNNMJKKJOPOOPOMPMPMOOKMFBGHHJLQPUSPVSUUSSMNNPQKGGHJLORLMRRU\X_aae`XTYSIGPODKHLKAENDFKMMPRTVSPRBAIHNIAFNWYXMMIJNSTTX]]ZVUTOKIKFLLNNLGKKOOLVSYRUVVUSTXXUPMLLNMHLVUPQONMLJKNLLQSKLOHKKKJHHIGFHFJNOVUVTXYTSTUQOPRMICBDNSOMRWWYaf`e_]bc[[\ZMKQHFFEJEFSLHEJPNHLUQWSTGCKKPNFKOYYZVMNQMRQYW\_]YRMJEDHFHHLMLQMLMNPUVWXXVVYUTRPQONPJJKJKVUUMOMMHNMQOMOPOKIMKNJMIIPJIIFFLQTTYV[YYYTSQOMJPKHHKLONHONQRcjb^`Z__[ZRLDMPKGBAFSRUNADHPBDGPYUQPHKOMOPMRW^ZZSSRNPPR[\da[WRMKFIEILGJKMMLMQRTWX\`[\WVXTSTOMKHKKHIIXRNPMLNJJKLLOTLMKNNJNKMNMNJMKMFJHNTU[XZZVYTVQOMMHGLLQPMMLMOT\gcb_Y\Z]URHGNQPF@@DTOSMACFIADHKXXONLJOOSURW_a\YTRUQQPUX[ba\TNKJFFHHLIFGIPPPNMTS__b]\\YWXTPPOLINILKJPTVQMKPIHJMNLNPRMJOPKLRQQSRPMMNIONTUUXZYW\XZXVRPLIIINQJMMKOQYaa]RPRRKFLAGKQUE=?@RTMQKQLA@<3;GNRNTOPOXYY]hd__XWSORQMX]_ZZWNOJHKFJHKJKJNQQUTWVY]^]`^YZVVTNIJGHIKJIORPMJNMLJLMMSQRNOQMPQQOPRXTRNLIKHOKUUY\YZ[a]]UTROIHMLJPSNRPWXY]ZQLQNEFJLJP]\ADCNYPNMCGOE880<APQOQKNTYZ_`bc[XYVXTSOPT\`XRPMHIMMIHGLMKNNOQQSSVT^^a^^Y\UQSOLJNLMNKLSSRMLNKIHIJLPTPTNQUOOVRSTRQQMLKKNLPQVTWZY^`c\[YSMIIHKGQWWUSWVVVZWTTRJNLMXWSKLLEM[RNLBEWL>==FKLWVQRVZWV\[^[YSUVUTUVOUX_XSPNKKNKLJMLLONQQVTRSTWW[_c]YZXYTRPPNJMMPJSROLNNLGHIGIQOQQUURQMTQQSRTPMPNMIOPMQQPTVW\\[\YTOIIKLKMY[^[YRNOVWX\YRPOTT\NIPNCJUKLFIOVP@A?JILTWST\[[WV[YYTTRXZ[WSSUY^VQRJKHNMKNJKNOUOTPQQULTSY[\\_WZWUPOPKQPPONQPOSOKLLEHGHKPPRRQUVWUSVRONPRPRNLMNLMHILPTWY\YRSLHMKMLPQUVXSMHDNY^`aa]SUZaSQUSECB>>@ILCFIVMULPWXX^b^bYVTXSVY]ca\\VRSWXVSOHIJGJFJILQPRUQQNMNNOQTVXZXZX[SPTNLSPONLSRRMQLMIIIGHEOOPUVXZYWWNPPQONOMMROOOGJHGLNVRVUQRIHHKLJMNQSQNE@?GWb]]c_YZWWMRQNHJD>A?KG?LLOLTLSRX`ad^^WQLPXY]cfcaZWYXWVUNNHHCGHJMHGJRVVRTQQLIKPQSURXYXXUVSMNNNTRNQPQPNIIIJEHEJJOPUT[XVROPPMLPJQRQSSOMKKCCFPRKSONIDEAHGDIMOOPHA:<CU\Z^b`__URIPJAHGDC=FLKBDIOMQQMNRS]_aZQOJOPVZ[cc]YWXWWYVUKHEFGEJLFIJLPUVVQMOMLLMQRSTWWUWNRONPQOORNOQPLNKJEGCGFKLNOUVTTVSSOPMKMNMNLLOJJJHINLOQPNFECBDHKGJNLORND;?EV^X\\Y]]RVSIFBLLG>=<BJEGNOUQOIILSZZ^\]SPKPUZ`cb`USTSVWSQPJGGFJNKHEHMTSYRTOOOMNORSMRSRQSRPOQSQORQLTQSOMJDCG?FCFILQUTSTRMNMOJLHKMLNLOOHBFITRUQNMGDDFGMILWULMNNIDEIV`gcNLZWUS[ZHSXVND>>;?D@MPQQVTWUUTRQYXWSXYSZ^`a[UQRPVXXVRIHKJKNJHGJPWUXSPPNOOPORNJNNMOPQPNOPNTRTOMLOKNHHFDBDCBHJMSUUTTRPOKJGKLJJJMFGFHGMSRUPPGHHFKRQVWXTHHLLGFHLXai_LKUZW^WTSU\[HFEC@>ICSVQMPSWVSMJNX^XR[WSX[bcZTOPVV\ZWQMLILPRLMOKNRTUSTNMNURQQLKJLMINPONQRQQRQMPNQPLKID@@>C?GILSUSSRQPNOIIHGMPMIHGGDKNQV[SSONKNOSW\USPBEIMMKRWUd`]WTRTOLLVQTWPIKGN77B>KPTXRVVPMJJMVTQTUUP[^_`^TSTW]`ZZVOLIMONMLRMSUURTPPQTURTLMHECJGINOOQQQWRVONQNQRKLH@@>@FHGMOUTQMSPNOMLPNPIPLKGDLLNTRYSQSQNPPTWYXYOFEILNJNN\][Y_\TTKFJOKOKEFIJH9:E<JMVSUQQQHKKPRWRVY[Y[]X[\[TR^]b`URQPKOKOOQSUUTSXURTOLNQRMIICCFIJKOTSUPVXVRPROOOPKICCBEBFLJMTQQTPRTRPPOPNQSPLOJKJOQUYXVVYSROWZZWXSNNOMKKIPVUIHZad`KIRHELMMHE;=F<HJY^VT[WSUMOUOOVVY]`]WXRSTTWUZ\b_XUKJLMLOPWX\WYUVTQRONTPMLKEEBDGJPPWXWXWYXSORSQUPJICFDBEIGNONRQPQRUURTQRRVURTKMJJLSWWVXVTVQV[Z[Y[UQLPKMKNLPQDI`eifPEIFMHMM;>=<GDDK[cYY\_XWNGTQKQY\^b`XQSOQVY^`eb_\TLINJNMRYZ\^[XSVRONRNNPJKEIBEDMPRX[ZYWYXUWUVXPQTLHDFFGIFNSPOQONTVXXTWUVWUWRMNMLNVYXUQVPVXWYWVWZTVSRSLNLOVSTXZWdaGJBDNN8EKFCHIMHHW`TX^ceZVPTRLNZZXYXUUQQOTY[Xac\XNMIKPPNPX\\XZZXTSNJQOQKKDEHFDFNPUZ^W[ZW[YVVVVQQRLLFHIHGLNNPOSXPVUUWTWTXYZTTUNNKQVZ]ZTSUXW[YXYUVXTTSSQPQNUS^[WVa_KG?BLJ9DMB>HOGNN[\WW^ae\SNWWRUWUWW[UZUTYWYYY]_ZZPHOIMORVW[VYYWXSQJLLKJAIDEJHJLORWW[]UX[\ZZXYUUSQNNIINMGMNNSQPNRTTTTXUZ\YZXXRQNOQX[YXXWVXYZUYXXVVNLNMXa]WPPVSTW^_SUHI>A<=LFQX`XZXa]]\WW`ZRNMQUOURQTX[\ZWZ\]WYYUXUNKHOPPPVTVXYXWVUOIKJHHHIHKMILJQRUWZZZY\YWWXWWUUPJLJHIGMMJNQRPUSTRYTW\^[YWVXVSPORVWVYXUVYWYYXYXRTJMFOV``YLKORQVbaRXPNC>89IIb\ZSW[^adfQQ\[TIJR[WRNNRPXVWZ\^ZZVWTTPIGLJNRNSRSRRVVUPPJLHDIEKGLLJKROUUWWWW\[XYWRYQRSSPKLOKLKSORORRSWSTTYXZ^_XXSSRTMLQWUXYVV[VYYVZYXRPMJJPVRYUIDEKRTZXOLUNCC9EZ_S[UJPU]acXNMPUTMQWTRRKNOVVYZ[X]a[XRQQNHCILOSPQSQSTWVRPRKJHLJGJKLJNOSTPSVSXVUUUUWWWURQPNLKJHJOLPQRMSXTSXXTZZZZ\XSZZRQLOQW[YZVWVUSXVZUOSPLLNLPSQJHKJUTSWIIRQDC=H[\UXMHVYY_YVIMPNNQVWRQMNMRVWYVWV][[UVVPOJGHJNMPQTSUTVUTRNPLJIKHPKINONSTQRUWWWVSSUUPTTTURRNMNNOMPRQORRRUSRTSSVXWSRSQQPONNSQSXQUVQRRSTVSMOMSNSSOPQOMPNMPRRRLQRPNOLTSTPSOORRSTRNNQMOOSUSSNOPNRRSSURUWRUOSRKNHILNPNOQSURSVTPTNMMJKNKMSOPRQSRSRSQTQUSSTOUWSQRRPKKOMNPNORMTPSQPOSQUTVUOPTRTOOQQRSOQPRPPQOOPQRPONQQOPPRQPNSNQONQQTOPRMMQPOSRNRPQNPONOMNONONNNPMLOMRNRMPOSORRPNKMPMSNRMQOQPQUPRQNRQKOOMONKROPNTPNPNQPNRPQROQTSOPPPNQPLQQSPQUORRQQSRSPQSOQSTSOSQQRSRROQQRMNMQOSOQKOOPPNOOTRQNNRQQOPRQNPPOMPPNPNPOSNOQNPROORSQSRMOOOUOONPNOLPONPPQQNPPMMQMPRQSOPTQPRMPNROPNNNOPOSOSRSPRRNPNSPQQMNPPRPQPQNMPOROPTRRRQQSOPOQROONPNONRPNOPMOMOSPVRQPMRPPNRPONSOPPROTOQPRNOMOSPNOOQRPTQOOQRQKTQQTPOQLONNOQQOOLSMOTQNTPONPPUSPONMPQPMMNPMPSNRRPPRNMPPROONPNSRRTNQNITONQNQMQRQSQOTOMQUSQRSPPSSRUPPPPNOKRPRMPPOMNRTOQPPNSQPTPNPNSLOPTNSQNROOMRUOPNPUOSNSOOPOMMOPRKMQRSPSPMTSRNPLOQOPOUSSPQPSRROQMRPONNQOPNQOPPNOPNPOMOPOSPOONPPSPTNTMONQQNLQQORQOMNNMROOOPPSOPOPROMNRRQONTSONPMPNQONSQOQPQRRQNOMOMRSPQPQRQLPPQRRRNPNNRMRROMTPRNMRPOQOTSRRQMNOOPRONNTLQPRNRMNSQSOMQORRMNSOQPLRPVSQJRQMPQMOPOPPNPSQRSSQRPOMSOPQONQRMRQPMPMOQRNOOPNQNPOOQSORPRNOSNQQPNQUSPOPQMOOPPOMMQPROPQOMRPNORRNMOMQQMPQPQNQMTQSKOTORLPOOPQPOORNPRNQNQQPOSPPQUQOONQOOQPPPRNOPNPQOPLOQQQPOMTRQMOONOQRQRROMQQNNRMONSOLSSNNOSPMRMNROPSPNONOQRQSPPOOLNOROQNPQRNRNOQNONSLQOOQMQRPQRPQUOOORQQQOOMNONOQOOPQNNOROQSQPQSQOROLOSPQMRNQOPPPPOOORKQNORQOPOTQPRPPMOPRRPRRPPQORRLQNPONONTMRSNQRQQRSMMNOXMNRPPOTNPWNOSVNOLPQSSNQNRQQRRNRRQOTPQLMTOQLLMORPOROTOMPQOPPPPTRLNQSMPPNQOPQSNNQOSSNNONPOQSMQSOQQMNMSNMTNTSRNPRPQQPPMROQSQRMPOTPOPOPMMQNPJQPNSPNRNOQSPQMRPOSNPNNOOORSOOQPMMNNPOOQROOPPORQOQRSKTOLPPPPROQQPORPQQNSPSSLRSRSQPQPRNQMPPPQRQTRQPRNQQQQPTQQQOOQOQPORNPOLPQSPSMQONPQNLPOQPOOLQSNSNPPRPOOOQRPQQPQOSSORPNPRQPRMOOPTRMQPMQRNRNPQNMOONPMPPRQSNNPNRQUPRQPQQOPQNRNPPPOMSOONLPOOQLROMOSNNRPQOQNSORMQRPMORSQQQNQQLPMPQQPRRSQPOOQQPPOQOORQTMPOQQSMOPPRPOQOOORNRQPQUQNQPSQMOROPONNOPRTNRQMPQQPPRPLOORONOPPQPKNPMPNPQQNNMPONOQQUSRPOORTKQOQNQRTNLNRQPQOORNOSPQOQQMSNRPNQUSOROPVNNOOROPKPOMNQRNLNPSNTTSLPOORSTNSKPSSOPQOPQORQNPQSPOORLPOOMQPTHRNOTNSPVQNNLQPQPOMOONMQTSQQSSPOPNRNPPQONSNQNTPNQTSSTSRPNMQPNPRORKSQMQPPPPLRNNQPSNONTPOQPNPQNQNTPMPOQPRPPSTSRNOPPNOSQQQNQQRRNQRNQPPRQSPOORMQQPROQSSOQNNNQQPLSLSPTQPSROQRMOPQMOQQLNLPMMPQTPOVRNRNQPRSMRNNKPPSPPMPMRRQNTOSQQPKONRPPMNQQROPPNRQSOONNOONRONQRPQQSPSNOJQTQONQQPRNRRRNSUNPNOOQPQOROMNRPPONQPPNRQPLNMMQPQPMNPNQMQOPRSOPPOROORQQNSPMQNTOOSNSSQPPLTPMRTQQSPMPLONSPSROORPMNNSQUNRROOORPOLROLQPMTSQTSQPONPNQQNPPPONQSQNONPNRTSOQONOPOQQRRPPOOPQNSRNQVPQSPQPONKRPQQLPQMQNPRMRQPOPOONTNOTOPOPORSSSQRNRPSRPNOLROSOPKNRONQNQRRNMOORQPNPPSRRPQNROPQMUPPRPONQPOOSPSQPSRNPOORMQPQQPONQQPRMPPQQLRPORSQOOOSMRPOQSRNQQQROOMRRPPOKLSMTSNPRPOPONNOQPORNOSNRSMRPORRPLRNQQPMOOQKQPRPONOURPPPROQPNPMQPPPQQPOMMOSNPORNRPSROQPNOUPNQSRRPNOQRRMOTNQORRMNQPMKQQPQOQNPPNNRNNPQPMLOLOPONTQROOROPPQSNRQRQQQSOMNJROOTQNNSRMNQNSQTNRPRPQQLMQNORNQNMRUQQRPQLQROPOPSPQOSMMQPPOLQQQQNSMRPNMSPNOKNMOQOKJMSPMQPNQOLNPMORPQORQSOMPMQPPNRPPQRRNQPRPOQKPNPQRQPMNQNSOORQKQONRRNKQQPNQPMQPLMSOTOOQSOPPQNMPPQNPQSONPJRUQQRPRQPNQROPQTQOSSQNNNMRQONRLROMROPPONQQRTRQRQONOQPRSNPSOPPNSONRMQPQQQSOOOPPOMPUQNPRQMQNRPPPSPPRQRSPNQRPPPOSLNNMRQORNUPOMLOTNOORNLQLMPRPPPNNQMQOQSOPPMNPQPPTQQOROQQQPQOPPOQNKPMPPORNPPMOQLQOLTOPPQQQNPPRMQPQOOSNQTNNOQNNPUMNQPQQRPQNNPMNPNQORQPNNQNRNQUPTOOPUOONNMPULMNQLPNMQRRQPPRRNPPSNQPPPNRNPQOPROPQMOPPNQPNRORQNPQMQQPPLKOQPKQPMOPPRSQOOOQQOOTNOQPTPQSTJNQPSQNNOPNRSOQQNORTRPONQQMSPQRNNOPTPMRMNNORRNTRPQRNQOORNOOORRQOQPQOQOPOOOROPPSOLNSQOSMORPPORORVQOQPSPNMNQQMRNOORQQQQOQOTPNRMPQQQRQPOOMONPOPPPQONQROMQOPPRQOMUQQOSPOPQNQQNNQNRNTPRQQPTPMLORPQMPNMQMPOSNTSMRNRNQNRONRORONOQPPOONOSQONQTQMTROSSSQOLSONPQQONPPNOPONPMLLSTOQPPPQNMMPQNQNPOPROMONSPPQPRUPOPRRQQONUPNQOONUSQPNPOROQMPNLORPTPPONRQRPNSROOQOMQTQMNMMQNOOOOROQONQPQPOPRQOPPQOSMQNROMPMNRNSOQMNPPPRLRQRPKNPSORNQTQOOSMQPNMPLPTORQSONOQNRPOTTOONOTRLRQOQNQOQNQOPNLPONMOQRQRMTNQSNROONRQSMOSPSQPPROPSOPPPNSPOQOORTPQPOMSMMRRMMOORQPNPORPPOTQMQNRRNLSNPQMROPORNPSQMLPPRNNQUQSPNPONPLRSMTRNPNORMPRQNQMQTLSNNNQSLQRQTQOOPPQQQQQOQQOOMPONUOSNUORQUNNOOPPPPTONPOPNQQMOOSSQPRLTRQSORRPSOOROLPQQNOOPQMPPSPNOTMNPNROPQOPQSMROMQQONMNONTPOOTQQOPNMOOMPQMONONNOTTPQMORPPPOROQPSRPLQLOOPQUPPMQNOPPNONPMMPMQOPMNTRRLPSRNQTSOONNNQOOOTQPNPRSPQPORNPMONSUQNOMSSRONMROQNMMNQSOPQOPSRPORLPNQRRMOONRPSLOPPNNMQPRNLQPRSOOQRNMMNPQQSNQMQNNQSPMQSPOMOQPOQOQPQPQSQPLSPNOQLMRSPNQQTRLOOQOQRSSQONOPQQNONMPMQRQMRSOMPNNQTQQQRSQPPURRQQPQSPQQQOPRPQQQPRNOQSOOQLQRQMTNPQOPSPNMNROSUSPOPPRMQQQQPRNPQPOPQQPQVLMPPPPOOQVONOPPOPQPRNROQQQPNOPNTSRQPOQQQNMPPQRTRSOPPRQPQRSQPQQOQMQRPOMPRQPROQRQQPMNNQPNLKPORNPPPQNQRNRQMOQQOPPPPQLMRNNOPLQLPQRROPSQQNQPLRPRRPPOSSSPONOQNTQQPONQSPLNNLOTPQMQQRRLOSORRNONRMMRQOQOOLOROQNPRRRROMOQQQQQOPRQORRRPPMNORPOMOMRQNMRLPQQPPOQPRQORPQLWOSTNOUNPORQNQQOROMQURPOPQOSMSNOQPQQNRQNPOOQLRPPPUTTOQRQNRPMPPTTNPNOROMOOQNSQMRQTPRQNOMPPQOTNPNOSPRNPQQNNOSNTRPNUTNRPRORORNOOMUNNNPROQPPPPORPQQQRNMRNQORPPOMPNMNNTORSPLPNRRQMQOPPMNPOTOORPNMPPQOIQPSQNRQPOQOQPPQPORNRQORRMTOPOQRPOPPKLRSPOOSPSNNRQQPOLPQPQQQSOOQSRQPSPOOOOSPQOPOOOMOSRRRQOPQOOSQMOOORNOSMSNNSTQLSSPQNNORPRSPRPOOOSNMOOQOPRONSONOONQOLSRROQPOQMOPPOTMNNRMPQPPSPPROPRTOPNRMPNOVORORSQOOOOOPSQQOOQQRQPSNPQMQQMMQOPPNRNPQQRORQPRQTNOPNSQUPQSPOSPQORRNQOMPONPQMOPROOQNPQQMTMORNSPUPOMOPSNOLMTLMQQOQRPNORNLONNPRLNOPPQPQMTRQONMQPPQQRPPMMRSQQPOTOOQOOPSRNLONQOPRPSQNRPRQQQPPNRRPRQOMUNNVQQSQRRNNQPSNSPNNQNMQPN