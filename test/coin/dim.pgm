P5
128 64
255
&&&'&&&&$!##%#$$'($$--('&$%&(-)**+.)!! !()/,++*+)($&&$$"&&&&&&&&&&&&&&&'21/1,',.0//0220.'$(&##'$%'!$"%&%&%$#+),)$# # %&&&&&&&&'&&&&&&" $#%&%%&*&',,),(&''-.,,**-+#!#()/.++))&&%$&#"$&&&&''%&&&&&&&&'/301,'-/013331./$$)'"!$$&&"#!#%&&&&'-+-)#!!%&&&&&&%&&&&&&&& $%'&!"'++---++&$*+1220&'')#"!",+((),,*'(#$""$&&&&&&&'&&'&&&&&'122/)(),*-21/0/.'(&'$#%$%%%"#%""##$$**)(##!"!&&&&%&&&&&&&&&&% #!%"""(+*,(**&('((0130%(+(#  !-,'*)+++&& "" "#&&&&&&&&&&&&&&&(3130(')))./..2/.(((' #$$!!$""%$ ""$&**'%"#  %&&&&&&&&&&&&&&% )&'%" "/.(*+,,-"%''##*/,,'$%$ "$""$&&&%&&&&%'&&&&&'0/.,,/-,)'(*.000'&)'"  !'(++&%##&$#((++&#&# %%&&&&&&&&&&&&&%&(%% #01*(*+-*%%$$"!!+-))'$%&""! #"&'&'&&&&&&&%&%&'+.,+-10.*)**.-..(((&%""!'&)-%&""&$#$(&++%$%$%&&&&&&&&&&&'&&%!"!"''*)&$# .,')../-')'(!!&*'%**&# #!%"%"%&&&%&&&&'&&&&&'/3.,..-0,..021,+&%#%$&! $%*,''$"'$())()'  $"#$&&&&&%&&&&&&&&&%"  $$'*(%&#!*,*(*-1.&$''#!!&'$%('%&!!"$"%%%&&&&&%&&&&&&&&'-1--,+/0-*+.01,*((&%$#"!&&--)(&##%)'*'(+#""$ #%&&&&&&&&&&&&&&&%"#&('+%#%%""#$',,'&*+) ((""%&'' "#!%&&&&&&&&&&&&&&&&%'#$''()!#"$& !###"'%))-)""#$&$&),)$%..--&&&&&&&&&&&&%%&%"%""%&'(($$($&%&))**'(,( &($%#$)(!!!"&&&&&'&&'&&&&&&&&&$"'%'' %$"# !!&&++.,%$# $$&+-,$%23--'&&&%&&&&&&&'&&&(%!"$#$#$!"#" $$'*%#&*%' !$('-(&)*"!"%&&&&&&&&%&&&%&'))*)'$####$% !"&%),+*#!# $%&'))(&/2.,'&%&&&&&&%&&&&&&)(#!%$#!!%$#" '*$%''#& "&(,'(*)$#%&&&&&&&&&'&&&&&'')(%' !"$$!!$$&)**,-%!!")&'&+))(03.-'&&&%&&&&&&&'%&%%$%%%% #&%%  $&'$#!!"%$$&%""$$%%&#'(##! $&&%&&&&'&'&&&%%"#%$" !   %"%$ !$--,-,,1-"" %,,('.//-,/-(&&&&&&&&&&&&&&&&%%((&" %'&&$!  "$$$ &'#%$# !#&('&%&&$%"" %&&&&&&&%'&&&&&& !$#"# !!!%#%'""$"*+.0.,.-$ !$((%(./20,-,+&&&&&&&&&&&&&&&&()&(%$ !$)$%%# #$$##"&%$!$%#)($%&%%&%$$"$&%&&&&&&&&&&&&&"# "#!#"!!!  #%!! "&''(--+.0-+%""$%&&'/120*),-&&&&&&&&&&%&&&&&('&'('"!&&#&%$""$$## %%$!!"%$))$&)%&$""%!%&&&&&&&&&&&&&&&%##$$ #! !"$%"##"#%($((**./-,$#"&'("#/30.()*)&&&&&&&&&&&&&&&&$(&&-*%&()&()(,,$&# #((%$ "$# $%'$"%'$&&&%&&&&&&&&&&&'(')),*)&   $&("$$$''(& !!"! #$$#')%$-0.-*-,(&&&&'&&&&&&&&&&&&&&(-,*'++'(,*,)&% #!"$&&$"  #&#""$'%&&&&&&&&&&&&&&&&**),+*)+!"#(&" &&*&#$ ""#$&%&((/-,*)+-,''&&&&&&&&'&&&&&&)))+,(()',+,+&&&(##&$!$)%!#"$"##'$#$! %%&&&&&&&&&&&&'',-,+(+./%  !%#$!# $&*'#$ !!!$(%#"//++*()+'&&&&&'&&&&&&&'&)**))*'()%**+)'#&&$"%&#&*&"% "$"$&('%# "&'&&&&&&&&&&&'&'*-.+()/,!#$ &'%"$"&(*&%% !!$#"#&&$#.0-,*)&)&&&&&&&&&&&&'&&'02-,))&'&$')))$%! #',*&(,(('%'""#$&'$$$&$"%&&&&%&&&&&&&&&'*,11(*'%%$"")'$%%%""&'(%%%**%"%&"%)),*&'&%&&&&&&&&&&&&&&&'01-.&%%''$&)+)'%#" "&%*,(*+)(('&$#$&$$##&&%$%&&&&&&&&&&&&'&&-+0.''&'$#"")&#%%"!$('($ $#'*%##!$&#$++(&(&&&&&&%&&&&&&&&&'1000)'%%##'&((-)!""$!!)('*&$'&#%(("$$&$!!%##"%&%'%&&&&&&&&&&'-+((''()$%$'()''"! $**)&##""!#('$!!%'&($**((&%&&&&&&&&&&&&&(..-,'))'""%&%&,+$$# "")()'''$#"%*'$!&$$""#!  %&&&%&&&&&&&&&&'*,)&$'+,'&$$)+'$!"!,(('"#$%!$*(%#"#''('**((&&&&&&'&&&&&&&&&%%%%"%$#"" "%!$&(**'&%,+*('%')+)&&&$$$&%%"## &&&&&&&&&%&&&&%&#"!"$&(($!&#!!"  !!#%#$'&&(&%%*,223/-.-(&&&&&&&&&&&&&&&&%$%'&%!" #"%"&'*+)('%.,,)(*+-.*%#(&"""$&%%!%&&&&&&&&&&&&&&%!!##'$*& "%   "!##"&&#%#'(''+('(+,0321/-,+&&&&&&&&&%&&&&&&$&)(%"#& "#$"!""&)()**)(,/,),,/-&''##!!!&'# %%&'&&%&&''&&&&&%%$$#$'&('""" !"! ! ""$&%#'++*+),,)&%%.3+*-,0+'&&&&&&&&&&&&&&&'&('"#$%!"""#$(*&()''%-,**-01/''%%$$%'%$&&&&&&&&&&'&&&&%#%'%&'&'*($%#"""#"#$"#)*&!&('(++(+&&%#/1+-/..,'&&&&&&&&&&&&%&&&% "%($% !!"""##! "$+//.-00/(# "$% %'$$$""!%'&&&&'&&&&&&&&%   )+)&&%(+&&(+'&')#!#$&(%!"*+%&(&&$&)*,221/'&&&&'&&&&&&&&%&%#! &&&& !## !   ! #,00/0.+*$"!"$%"!%('##"$%&&&&&&&'&&&&&&&&"%!'*'&((*+()++'')&#"$#%##'+$%&(&&)**-031/'&&&'&%%&&&&&&&&%###$$&("!#&!#"!+,,.120.'## !!""$%$"&$%&&&&&&&&&&&&&%&&#%%&"$,+'))+&&)')'%%$#!$&&)+&(+,''*-,-23-+&&&&&&&&&&&%&&&&%" !"#')"!##"%"!*.+/02/.'$!  ""!"('$(&%&&&&&&%&&&&&&%&&&#####.-*+))%&)'('#"$#"$%%))'%+,%(+.+.31-*&&%&'&&&&'&&&&&''&'(''&& #!"!$" %($&(($%)+$$$""!&(''###&&&&&&&&&&&&&&''%$!'%$! .,+*,-,.''&$"!"$"" #"$$&!##"#$%%+/.--))*&&&&&&&&&&&'&&&&%'***)&& !    "!# !#$%'''##)+'(#""#'(&&$"$#&&&&&&&&&&'&&&&&#!%$#//+*,*/-&#$&#$!!"%!!%)'$!! $&#-/*,+(()''&&&&&&&&&&&&&&'('*'%*(#!! %' !!  $')*)$ #)&#%"!%$%($ $%&&&&&&&%&&&&&&&%  #%!./-.*--- ""#%$&&$ "$#%#$%$"%(&#)-(*+''%&&%&&&&%&&&&&&&&%&%&&&&%    ! #$!" !!$%%'&!" #(($"!! "$##'$!$%&&&&&&&&&&&&&&&&$$#$++0.()-+!&#""%($%$$##%$##"!%&$"+*('+*(('&'&&&&&&&&&&&&&$%$'*)*)! !"&% " &%""##&('')*"""#!""&%!"'#!!&''&&&''&&&&&&&&$""*+,**,)(''%%"#$&%%))*(,) !"$,-)))'&)&&&&&&&&&&&&&&'&$%#%++*)#!!$$%#   '$$!"$''('*+!#%$$$&&" (&!$&&&&&&&&&&&&'&&&"!!!")*+))*')'%$#%""$'%'+-*,)"$$"(+&&(%%&&&&&&%&&&&&&&&&&%%!"%(,'$#!$&&!!!""*(((%'%$#!$&%#%&%!$&&&&&&&&&&&&&&&'%  &&(%**+)%$  (*#$'')(,*+("" $&))&#%%&&&&%&&&%&&&&&&&$'"%$#('$$ %(&  #"()*)(%#"  #$'(('$#))&&&&&&&%&&&&'&&&! '%''*(+)%$"$)*#$#$%(')''! " %%)("%&(&&&&&&'&&&&&'%&&%$#$  !#*,'+$!"  %"!" "%!(*)%!""!(**)/./,'&&&%&&&&&&&&'&&)&')'$!#""%'&'&#$#""!"  !&$ '%#"%((%%&&&&&&&&&&&&&&&## "#$%,-()#"%$$$ !$##$!'+*%!!++(%.23.'&&&&&&%&&&&&&&&)&$%#'""%%$"#(&%&&"" %%! !"""$$##%"'(&$%&&&&&&&&&&&&&&%"!$%! %&,,%%#!&'$ %& !#(''$'&$!#"#&&'//0-'&&&&&&&&&&&&&&&%  "!$$$$&!#"$"$%"&'%'%$""$!!$# '%&'$###%&&&'&&&&&&&&&&%"#%%!#$%-*'(%%('!!#% &(%%#'$%!"$!"&&&&.,..''%&&&&&&%&&&%&&%# #" ('$&$"""$$&$#&&""% #$&!!!#%$%"##"%&&%&%&&&&&%&&&&$'%#&%&&$!%)(())!"#&)%%%%%#!$"##%&.,))'(+,&&&&&&&&&&&&&&&'*(&(!!&%#"$('%!##""!&()( !  "  $&"&'('&&&&&&&%&&&&&&&$$##%%##$"%%'((($##" &)''"%!!" "$$&-,,*%*,*&%&&&&&&&&&&&&&&**()$%('!$&($$""##"!"'')'! !"$&'()'&&&&&&&&&&&&'&%$$"#))'&!!!!*)($$$#!#!"+)+)#!!!"#  "%(**-),*)&&&&&&&&&&&&&&&%$$%&%'$%%&$'"!%#&&! &&"# !   #$*($#&&&&&&&&&&&&&&&&'&#"()'$#'&#*(&%"" "!#"('((" #"!!"$(,***+)*'&&&&&&&&&'&&&&&#!"&$''$ "%#&&$!##('!#!!('#"$% #!"!%(&"#&&&&&&&&&&&&&&&'.,-/,-+*-0,+11-.&%$#"&%&$#%'$&$&('$%#'*+('%$,0,,'&&&&&&&&&&&&%&&'($%$$*).0+)&)&)+--+.2/.# '&(()&()*)$$ ""$#"! %&&&&&&&&&&&&&&'.0.-*.--/0-,21-,%%#$%'''&#&(%%&$)&$&%'+((&%#/.,*&&&&&&&&&&&&&&&&'&#!"")'2/,,&'&*,+-./10. %''+*'**+(%"!##  %'&&&&&&&&&&&&&'/1---/-121----/.%&((,.,+'%$$'''(+('&$$&$"#"#--*(&&&&&&&&&&&&&&&&&&%""%'(--,,%&)'()**01,*$$" $%%''&)*$&%"" !"%# !&&&&&&&&&&%&&&&&+0+,0-.-0.***+//'((&*,(($!!!&()**)()#&&%$%%&.-()&&&&%&&&&&&&&&&%"#$"%&')+/.*%(+*')'+00/,##!$&)((%*)%&#$#"! %# !&&&&%&'&&'&&&&&&$&#%)*)'*.)&,-)&"$&((&(&# $%%"(*-*$&('(,)+//*-'&&&&&&''&&&'&&&'&$#''*+,/---/,*%&)*++'& &('&((%!" $"'%"$&&%&&&&&&&&&&&%&&%$$'(''-+*(,,)&#$))%&)'!&(!!',-*&&%&,-(*.-+)'&&&&&&&&&&'&&&&'(""&+*+-/*+,/.-'*&**,)'# &(%$%'&! !"" !#'%%'&&&&&&&&&&&&&&'&%&$%'$"!..,)*('%$')***+'%)#$%).-()*(,-/+.1*)'&&&&&&&&&&&&&&&%$"!')''())),..,*+$&**&&%&$!%'))%'''# "##"#'*('&&&&&&&&&&'&&&&&''%&&'!",/(''''$"#(()+*)$ ! &%'&&'-.(''(+-.,+-)('&&&&&&&&&&&&&&&($#"*(')((*&*-*)(*%&')(&&($$)((*'%&% !#!#!%'(*)'&&%&&&%&&&&&&&&&+-/,,/**###$""  #$,+'&'',.-.+,&%&('%#! !$%&&&&&&&&&&&&%&&'-1/-+,)*.2.-&%'())***)'***,.-,)(%%(''%&&,*''#$*+'&&&&&&&&&&&&&'',/,-01*(!"##!$%)+((()//-,,-$$)(&! #%&&&&&&&&&&&&&&&&-00/-+,(.1+,%$&)*+.-))))&*..--,'#$%()'**-,'*&%)(&'&%&&&&&&&&&'&&-,)*/0,+" !  !%$*+*('&-/)++,"'**" $$ ##%&&&&&&&&&&&&&&')+.-,*+),/,((%))*+00++*+),+++,,((('%*'&*-,),)),)'&&&&&&&&&&%&&&&-+')23,-# !  $')(((&(+.((-*#$((# #$ !#&&&&&&&&&&&&%&&'++/-*++(.0)+'&)(++00,,-**,(')+((&)&&('%'*+*)*),+'&&&&&&%&&&&&&&'--,/1.+*"  "#!$! ',.-+,)*'),'#$$$)&(%"#%&&&&&&&&&&&&&&''1232-/,*,-0/))%$#')'.,.,)%&'%'(+&'#"&'%$$%''02/0'&&&&&&'&&&&&'&'.,.+/-+)  "$!$#!%*,+.-*)))++$$&$'''&!#&&&&&&&&&&&&&&&&'.1//,-*+*,10)+'$&'%(.-/+'()%&)(+%#"%(&"%'##'.201'&&&&&&&&&%&&&&'1-*),/-."# !!" $%'*)),)),/,%%%&'%%)!  #&&&&&&&&&&&&&'&',..-,---,,(+-..+&$%%++,'&&&')+%'%&$&%"'&&#&*.111'&&'&&&&&&&&&&&'..+-/.0-## !  %&)*()+*)*0-(%'(((('" "#&&&&&&&&&&&&&&&'..,-,.0/-*+(,-/+$'(&))('')'')&$'''%$"$&($#%(/-/1'&&&&'&&