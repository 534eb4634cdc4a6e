<?xml version="1.0" encoding="UTF-8"?>
<!-- A small DTD for repair guides. -->
<!ENTITY % block "para | steps">
<!ENTITY % with-notes "INCLUDE">

<!ELEMENT guide (title, chapter+)>
<!ELEMENT chapter (title, (%block;)+, note?)>
<!ATTLIST chapter id ID #REQUIRED status (draft | final) "draft">
<!ELEMENT title (#PCDATA)>
<!ELEMENT para (#PCDATA | see)*>
<!ELEMENT steps (para, para+)>
<!ELEMENT see EMPTY>
<!ATTLIST see chapter IDREF #REQUIRED>
<![%with-notes;[ <!ELEMENT note (#PCDATA)> ]]>
